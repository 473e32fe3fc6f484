// The sidings' controls again, for a keyboard or a small screen.
import icons { Icon }
import widgets/menus
import ../rules/tracks { SidingId, Track, longest_siding, total_room }
import ./finger { Finger }
import ./play
import ./report { letter }

pub view SidingsPanel() {
  live tracks = play.railway.dispatcher.wanted
  live room = total_room(@tracks)

  <menus.Popover id="sidings" popup_label="Sidings" aria-label="Sidings">
    view label() {
      <Icon name={icons.train_track}/><span class="wide-only">"Sidings"</span>
    }
    <div class="stack sidings">
      for siding, track in @tracks key siding { <SidingRow siding={siding} track={track}/> }
      <small id="room">"The open sidings hold {@room.with_noun("car", "cars")}."</small>
    </div>
  </menus.Popover>
}

view SidingRow(siding: SidingId, track: Track) {
  var finger = Finger.lifted

  <div class="siding">
    <strong>{letter(siding)}</strong>
    <input
      type="range"
      min="0"
      max="{longest_siding}"
      aria-label="Length of siding {letter(siding)}"
      value={track.length}
      on.input={if @finger.may_slide() { play.set_length(siding, value) }}
      on.touchstart={@finger.follow(event)}
      on.touchmove={@finger.follow(event)}
      on.touchend={@finger.follow(event)}
      on.touchcancel={@finger.follow(event)}
    />
    <span class="number">"{track.length}"</span>
    <input
      type="checkbox"
      role="switch"
      aria-label="Siding {letter(siding)} is open"
      checked={track.room() > 0}
      disabled={track.length == 0}
      on.change={play.toggle_open(siding)}
    />
  </div>
}
