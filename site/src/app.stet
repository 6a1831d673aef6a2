import ./panel { Panel }
import ./stage { Stage }

view Page() {
  <main class="dark">
    <Stage/>
    <header><h1>"Turn Before the Squall"</h1></header>
    <Panel/>
  </main>
}
