// The colleagues, and what they have to say.
import ./rules/loads { Owner }
import ./rules/toasting { Try }
import ./rules/verdict { flaws_in }

pub type Mood = hopeful | nervous | delighted | glum | aghast

pub fn mood_about(this_try: Try) -> Mood {
  if this_try.has_scorch() { return :aghast }
  if not this_try.has_popped() { return :nervous }
  if flaws_in(this_try).is_empty() { :delighted } else { :glum }
}

pub table name_of(owner: Owner) -> Str {
  :pip     => "Pip, the intern"
  :marge   => "Marge, from Accounts"
  :biscuit => "Biscuit, Head of Morale"
  :dev     => "Dev, from IT"
  :noor    => "Noor, from Sales"
  :sunny   => "Sunny, from Wellness"
  :otto    => "Otto, the caretaker"
  :boss    => "Mr. Frost, the boss"
}

pub table remark(owner: Owner, mood: Mood) -> Str {
  :pip     | :hopeful   => "A puddle took my other sock. Please save this one."
  :pip     | :nervous   => "Is this allowed? It wasn't in the induction."
  :pip     | :delighted => "One warm foot! This is the best job I've ever had."
  :pip     | :glum      => "It still squelches. But thanks for the opportunity."
  :pip     | :aghast    => "That was half of all the socks I own!"
  :marge   | :hopeful   => "Two socks, equally wet. I expect them to balance."
  :marge   | :nervous   => "I am keeping track of the electricity."
  :marge   | :delighted => "Zero water, zero damage. I could frame these figures."
  :marge   | :glum      => "I find a liquidity problem."
  :marge   | :aghast    => "I shall have to write these off."
  :biscuit | :hopeful   => "Woof. (Four booties. The back two are thick wool.)"
  :biscuit | :nervous   => "Woof? (Is it toast? Is it for me?)"
  :biscuit | :delighted => "Woof! (I shall now go and find another puddle.)"
  :biscuit | :glum      => "Woof. (Something in here smells of wet dog.)"
  :biscuit | :aghast    => "Awoo! (And I was such a good boy.)"
  :dev     | :hopeful   => "I dressed in the dark. One's thick wool, one's thin silk."
  :dev     | :nervous   => "So we're testing this in production."
  :dev     | :delighted => "It works on my feet. Closing the ticket."
  :dev     | :glum      => "Have you tried turning it off and on again?"
  :dev     | :aghast    => "I don't have a backup of those."
  :noor    | :hopeful   => "My lucky football sock. It goes on a bit, like me."
  :noor    | :nervous   => "Come on, come on, we're into extra time!"
  :noor    | :delighted => "Back of the net! I could sell a million of these."
  :noor    | :glum      => "Match called off. Waterlogged pitch."
  :noor    | :aghast    => "Referee! That's a red card, surely!"
  :sunny   | :hopeful   => "Each of my toes is on its own journey. Be gentle."
  :sunny   | :nervous   => "Breathe in the steam. Actually, don't."
  :sunny   | :delighted => "All five toes have found inner warmth."
  :sunny   | :glum      => "There is such a thing as too much hydration."
  :sunny   | :aghast    => "I am sensing a lot of burnout."
  :otto    | :hopeful   => "Darned since 1987. Those round patches drink like a heel."
  :otto    | :nervous   => "I'll just stand here, by the extinguisher."
  :otto    | :delighted => "Good for another forty years, those."
  :otto    | :glum      => "I'll fetch the mop, shall I?"
  :otto    | :aghast    => "Well, darn."
  :boss    | :hopeful   => "It was all I had. Dry the bobble too, and tell no one."
  :boss    | :nervous   => "If anybody asks, this is a strategy meeting."
  :boss    | :delighted => "Splendid. You are now Vice President of Socks."
  :boss    | :glum      => "This has put a damper on your annual review."
  :boss    | :aghast    => "It appears that my stocking has been fired."
}
