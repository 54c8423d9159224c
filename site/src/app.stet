import ./panel { Workbench }
import ./queue { Queue }
import ./report { Report }
import ./stage { Stage }

view Page() {
  <main>
    <header><h1>"The Office Sock Dryer"</h1></header>
    <Stage/>
    <div class="panel"><Queue><Workbench/><Report/></Queue></div>
  </main>
}
