import site
import widgets/tooltips
import ./controls { Hand }
import ./input
import ./panels { Campers, TideTable }
import ./picture { Picture }
import ./session
import ./wording

const config = site.Config { base: "./" }

view Page() {
  <main
    class="dark"
    on.keydown={
      if event.target_is_self { input.press_on_beach(event) }
      input.press_anywhere(event)
    }
  >
    <header>
      <Title/>
      <p>"Consonants are sandbags. Vowels leak. Keep the campers dry until dawn."</p>
    </header>
    <div class="table">
      <Picture/>
      <p class="remark" role="status">{wording.about_draft(session.draft, session.objection)}</p>
      <Hand/>
    </div>
    <aside>
      <TideTable/>
      <section>
        <h2>{session.site.name}</h2>
        <p class="muted">{session.site.notice}</p>
        <Campers/>
      </section>
    </aside>
    <tooltips.Tooltips/>
  </main>
}

view Title() {
  <h1>
    "V"
    <i>"o"</i>
    "w"
    <i>"e"</i>
    "ls L"
    <i>"e"</i>
    "t th"
    <i>"e"</i>
    " W"
    <i>"a"</i>
    "t"
    <i>"e"</i>
    "r "
    <i>"I"</i>
    "n"
  </h1>
}
