// The radios on every mast.
import ../../src/radios
import ./layout { Shell }
import ./radio_table { RadioTable }

view RadiosScreen(edit everyone: Bool = false) at "/radios" in Shell {
  live all = await Server.radios.list()

  <title>"Radios"</title>
  <header>
    <hgroup><h1>"Radios"</h1><p>"What's installed, across all the masts."</p></hgroup>
    <div class="segmented" role="group" aria-label="Whose radios">
      <button aria-pressed={not @everyone} on.click={@everyone = false}>"Mine"</button>
      <button aria-pressed={@everyone} on.click={@everyone = true}>"Everyone's"</button>
    </div>
  </header>
  <RadioTable
    all={@all.filter(it => @everyone or it.is_mine)}
    empty="No radios yet. Open a mast to try one."
  />
}
