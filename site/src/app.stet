import ./panel { Workbench }
import ./stage { Stage }

view Page() {
  <main>
    <header><h1>"The Office Sock Dryer"</h1></header>
    <Stage/>
    <div class="panel"><Workbench/></div>
  </main>
}
