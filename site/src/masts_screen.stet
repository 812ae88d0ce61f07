// The first screen, which has a card for each mast.
import ../../src/masts
import ./layout { Shell }

view MastsScreen() at "/" in Shell {
  live all_masts = await Server.masts.list()

  <title>"Masts"</title>
  <h1>"Masts"</h1>
  if @all_masts.is_empty() { <p class="empty">"No masts are listed yet."</p> }
  <ul class="list">
    for mast in @all_masts { <li>{mast.details.name}</li> }
  </ul>
}
