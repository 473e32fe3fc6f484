// The bar along the top, with news of the train and the controls.
import icons { Icon }
import ../rules/scorecard { Tally }
import ./commands
import ./levers
import ./play
import ./report { Report }
import ./sidings_panel { SidingsPanel }
import ./sound

pub view Header() {
  live news = report.report(play.railway)

  <header>
    <h1>"Over the Hump"</h1>
    <div class="news">
      <strong>{@news.title}</strong>
      <p id="activity" class.warning={@news.is_stuck}>{@news.activity}</p>
    </div>
    <Scores/>
    <Steps news={@news}/>
    <div class="controls">
      <button
        id="box-toggle"
        aria-label="Signal box"
        aria-pressed={levers.is_manned}
        on.click={levers.toggle_box()}
      >
        <Icon name={icons.joystick}/><span class="wide-only">"Signal box"</span>
      </button>
      <SidingsPanel/>
      <button aria-label="Train" on.click={commands.run(:open(:train))}>
        <Icon name={icons.shuffle}/><span class="wide-only">"Train"</span>
      </button>
      <Clock/>
      <button
        class="icon"
        aria-label="Sound"
        data-tip="Sound"
        aria-pressed={sound.is_on}
        on.click={sound.toggle()}
      >
        <Icon name={if sound.is_on { icons.volume_2 } else { icons.volume_x }}/>
      </button>
      <button
        class="icon"
        aria-label="How it works"
        data-tip="How it works"
        on.click={commands.run(:open(:help))}
      >
        <Icon name={icons.circle_question_mark}/>
      </button>
    </div>
  </header>
}

view Scores() {
  live standing = report.standing(play.railway.dispatcher)
  live card = play.railway.dispatcher.scorecard

  if @standing is none and @card.last is none and @card.tally == Tally {} { return }
  <div class="scores">
    if @standing is some(standing) { <strong id="standing">{standing}</strong> }
    <span id="tally">{report.tallied(@card.tally)}</span>
    if @card.last is some(score) {
      <span id="verdict" role="status">{report.verdict(score)}</span>
    }
  </div>
}

view Steps(news: Report) {
  <div class="steps">
    <small id="steps-label">"Stretches, pass by pass"</small>
    <ol aria-labelledby="steps-label">
      if news.steps_folded > 0 { <li class="done">"…"</li> }
      for at, count in news.steps key at {
        if at < news.steps_folded { continue }
        <li class.done={at < news.steps_done} class.whole={count == 1}>"{count}"</li>
      }
    </ol>
  </div>
}

view Clock() {
  live label = if play.is_paused { "Play" } else { "Pause" }

  <button class="icon" aria-label={@label} data-tip={@label} on.click={play.toggle_pause()}>
    <Icon name={if play.is_paused { icons.play } else { icons.pause }}/>
  </button>
  <div class="segmented" role="group" aria-label="Speed">
    for speed in play.speeds {
      <button aria-pressed={play.speed == speed} on.click={play.set_speed(speed)}>
        "{speed}×"
      </button>
    }
  </div>
}
