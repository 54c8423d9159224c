// The state of the game, and everything that a player can do to it.
import ./rules/cloth { Cloth }
import ./rules/loads { Owner, load_of }

pub var owner = Owner.pip

pub live load = load_of(@owner)
pub live wet_cloths = @load.socks.map(sock => Cloth(sock, []))
