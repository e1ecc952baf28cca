// The screen on which a session is played. Little on it changes, so as not to draw the eye.
import icons { Icon }
import widgets/shortcuts { Command, KeyCaps, Keys }
import ./answer { Motion }
import ./disc { Disc }
import ./lab
import ./picture
import ./saving
import ./session { Interruption, Phase, Session, full_stare }
import ./tally { usual_questions }

type Action = swelling | shrinking | pause

// As a constant, this would leave the page's claims to prove the library's check on `keys`.
live commands = [
  Command { id: Action.swelling, label: "Swelling", keys: "up" },
  Command { id: Action.shrinking, label: "Shrinking", keys: "down" },
  Command { id: Action.pause, label: "Pause", keys: "escape" },
  Command { id: Action.pause, label: "Pause", keys: "p" },
]

table instruction(phase: Phase) -> Str {
  :staring   => "Look the snake in the eye."
  :waiting   => "Keep looking at the eye."
  :watching  => "Watch the rings."
  :asking    => "Which way? Guess if you can’t tell."
  :paused(_) => "Paused."
}

pub table reason(cause: Interruption) -> Str {
  :asked_for => "Rest your eyes"
  :left_page => "You left the page"
  :frozen    => "The picture froze"
  :no_answer => "No answer came"
}

pub view Stage(session: Session) {
  var listener = shortcuts.Listener()
  live shown = picture.of_session(session)
  live answered = saving.notebook.tally(session.spin).questions_asked()

  // A small window has to scroll, and the last screen or the pause may have left it anywhere.
  task show_disc {
    run while not session.is_paused()

    await next_draw()
    Window.scroll_into_view("window")
  }

  fn hear_key(event: KeyEvent) {
    match @listener.press(event, @commands) else return {
      // A key that's being held down was pressed before the question was asked.
      _ if event.repeat => {}
      :swelling => lab.answer(:swelling)
      :shrinking => lab.answer(:shrinking)
      :pause => lab.pause(:asked_for)
    }
  }

  <main
    id="stage"
    class="stage"
    tabindex="-1"
    autofocus={not session.is_paused()}
    on.keydown={hear_key(event)}
  >
    <header>
      <button class="ghost" aria-label="Leave" on.click={lab.go_home()}>
        <Icon name={icons.arrow_left}/><span class="wide-only">"Leave"</span>
      </button>
      <Progress spin={session.spin.label} answered={@answered}/>
      <button
        class="ghost"
        aria-label="Pause"
        disabled={session.is_paused()}
        on.click={lab.pause(:asked_for)}
      >
        <Icon name={icons.pause}/><span class="wide-only">"Pause"</span>
      </button>
    </header>
    <div id="window" class="window">
      <Disc picture={@shown} label={@shown.pattern.label()} on.lost={lab.lose_picture()}/>
      if session.phase is :paused(cause) { <PauseNotice cause={cause}/> }
    </div>
    <footer>
      <p role="status">
        if session.latest is :changed(seen) {
          "Changed to {seen.name}."
        } else {
          {instruction(session.phase)}
        }
      </p>
      <div class="answers">
        <AnswerButton seen={:shrinking} keys="down" session={session}/>
        <AnswerButton seen={:swelling} keys="up" session={session}/>
      </div>
    </footer>
  </main>
}

view AnswerButton(seen: Motion, keys: Keys, session: Session) {
  live is_open = session.phase == :asking

  fn answer() {
    // The button is about to be disabled, and would then swallow the keys if it kept the focus.
    Window.focus("stage")
    lab.answer(seen)
  }

  <button
    class.primary={@is_open}
    disabled={not @is_open and not session.can_change_to(seen)}
    aria-label={seen.label}
    on.click={answer()}
  >
    <Icon name={if seen == :swelling { icons.expand } else { icons.shrink }}/>
    {seen.label}
    <KeyCaps keys={keys}/>
  </button>
}

view Progress(spin: Str, answered: Int) {
  <div class="progress">
    <p>
      if answered < usual_questions {
        "{spin} · {answered + 1} of {usual_questions}"
      } else {
        "{spin} · extra {answered + 1 - usual_questions}"
      }
    </p>
    if saving.is_unsaved {
      <p class="warning" role="alert">"Not saved"</p>
    } else {
      <progress aria-label="Answers given" max={usual_questions} value={answered}></progress>
    }
  </div>
}

view PauseNotice(cause: Interruption) {
  <section class="notice">
    <h2>{reason(cause)}</h2>
    <p>
      if saving.is_unsaved {
        "This browser won’t save your answers, so keep the page open. You’ll stare for a fresh "
      } else {
        "Your answers are kept. The illusion isn’t, so you’ll stare for a fresh "
      }
      "{full_stare / 1000} seconds before the next one counts."
    </p>
    <button class="primary" autofocus on.click={lab.resume()}>"Stare again"</button>
  </section>
}
