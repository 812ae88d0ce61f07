// One mast.
import ../../src/account
import ../../src/masts
import ./layout { Shell }
import ./mast_header { MastHeader }

view MastScreen(id: Text) at "/masts/{id}" in Shell {
  live mast = await Server.masts.one(id)
  live is_engineer = await Server.account.is_engineer()

  <title>{@mast.details.name}</title>
  <MastHeader mast={@mast} may_change={@is_engineer}/>
}
