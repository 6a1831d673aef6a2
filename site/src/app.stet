import ./countdown { Countdown }
import ./panel { Panel }
import ./stage { Stage }

view Page() {
  <main class="dark">
    <Stage/>
    <Countdown/>
    <header class="glass"><h1>"Turn Before the Squall"</h1></header>
    <Panel/>
  </main>
}
