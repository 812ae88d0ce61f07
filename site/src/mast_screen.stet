// One mast.
import ../../src/account
import ../../src/survey
import ./layout { Shell }
import ./mast_header { MastHeader }
import ./radio_table { RadioTable }

view MastScreen(id: Text) at "/masts/{id}" in Shell {
  live site = await Server.survey.of_mast(id, "", "")
  live is_engineer = await Server.account.is_engineer()

  <title>{@site.mast.details.name}</title>
  <MastHeader mast={@site.mast} may_change={@is_engineer}/>
  <section>
    <h2>"Radios on this mast"</h2>
    <RadioTable all={@site.radios} is_one_mast={true} empty="There are no radios here yet."/>
  </section>
}
