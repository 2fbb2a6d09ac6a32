// The screen where the work is done.
import icons { Icon }
import ../map/field_map { FieldMap }
import ../rules/survey { Stage }
import ../state/session
import ./notebook { Notebook }
import ./questions

pub view Field() {
  <div class="field">
    <header>
      <button class="ghost icon" aria-label="All courses" on.click={await questions.leave()}>
        <Icon name={icons.arrow_left}/>
      </button>
      <h1>{session.day.course.title}</h1>
      <ol aria-label="The day’s work">
        for stage in Stage.all {
          <li
            class.done={Int(stage) < Int(session.day.stage)}
            aria-current={if stage == session.day.stage { "step" }}
          >
            <span>{stage.title}</span>
          </li>
        }
      </ol>
    </header>
    <main>
      <FieldMap/>
      <Notebook/>
    </main>
  </div>
}
