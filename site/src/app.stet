import ./help { Help }
import ./keys
import ./panel { Workbench }
import ./queue { Queue }
import ./report { Report }
import ./stage { Stage }

view Page() {
  <main on.keydown={keys.press(event, keys.anywhere)}>
    <header><h1>"The Office Sock Dryer"</h1><Help/></header>
    <Stage/>
    <div class="panel"><Queue><Workbench/><Report/></Queue></div>
  </main>
}
