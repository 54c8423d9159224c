import icons { Icon }
import widgets/tooltips
import ./help { Help, StickyNote }
import ./keys
import ./panel { Workbench }
import ./queue { Queue }
import ./report { Report }
import ./sound
import ./stage { Stage }
import ./tries

view Page() {
  <main on.keydown={keys.press(event, keys.anywhere)}>
    <header>
      <h1>"The Office Sock Dryer"</h1>
      <button
        class="icon ghost"
        aria-label="Sound"
        aria-pressed={sound.is_on}
        on.click={sound.toggle()}
      >
        <Icon name={if sound.is_on { icons.volume_2 } else { icons.volume_x }}/>
      </button>
      <Help/>
    </header>
    <Stage/>
    <div class="panel">
      <Queue>
        <Workbench/>if tries.last_try is none { <StickyNote/> } else { <Report/> }
      </Queue>
    </div>
    <tooltips.Tooltips/>
  </main>
}
