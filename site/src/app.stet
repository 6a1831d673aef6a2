import icons { Icon }
import ./chart { Chart }
import ./countdown { Countdown }
import ./panel { Panel }
import ./stage { Stage }

var shows_chart = false

view Page() {
  <main class="dark">
    <header class="glass">
      <h1>"Turn Before the Squall"</h1>
      <nav>
        <button aria-label="Farms" on.click={@shows_chart = true}>
          <Icon name={icons.map}/><span>"Farms"</span>
        </button>
      </nav>
    </header>
    <Stage/>
    <Countdown/>
    <Panel/>
    if @shows_chart { <Chart on.close={@shows_chart = false}/> }
  </main>
}
