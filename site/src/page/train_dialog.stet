// A dialog in which to rearrange the train or start it over, and to choose the next one. The trains
// wait meanwhile.
import extra/sortable { Sortable }
import widgets/dialog
import ../rules/cars { Car }
import ../rules/timetable { Service }
import ./car_badge { CarBadge }
import ./commands
import ./play
import ./report

pub view TrainDialog(on.close) {
  live cars = play.railway.cars_in_reach()
  live stretches = report.stretch_numbers(play.railway.dispatcher)

  <dialog.Dialog
    class="train"
    aria-label="The train"
    on.close={on.close()}
    on.keydown={commands.press_in_train_dialog(event)}
  >
    <div class="stack">
      <h2>{play.railway.train_name}</h2>
      if @cars.is_empty() {
        <p class="empty">"Every car is over the hump, and out of reach until it's pulled back."</p>
      } else {
        <p class="muted">
          "Drag a car to move it. The tail comes first, and the engine last."
          if not @stretches.is_empty() { " Under each car is the number of its stretch." }
        </p>
        <Sortable
          class="cars"
          label="Cars"
          flow={:across}
          items={@cars}
          id={car => car.id}
          name={car => "Car for stop {car.stop}"}
          on.move={play.move_car(
            @cars[value.from.index],
            play.railway.first_in_reach() + value.to.index,
          )}
        >
          view row(car) { <Chip car={car} stretch={@stretches.get(car)}/> }
        </Sortable>
      }
      <p role="status">{report.outlook(play.railway.dispatcher)}</p>
      <NextTrain/>
      <div class="row">
        <button disabled={@cars.size < 2} on.click={play.jumble()}>"Jumble"</button>
        <button disabled={@cars.size < 2} on.click={play.reverse()}>"Reverse"</button>
        <button on.click={commands.run(:start_over)}>"Start over"</button>
        <button class="primary end" on.click={on.close()}>"Done"</button>
      </div>
    </div>
  </dialog.Dialog>
}

view Chip(car: Car, stretch: Int?) {
  <span>
    <CarBadge car={car}/>
    if stretch is some(number) { <small class="stretch">"{number}"</small> }
  </span>
}

view NextTrain() {
  live chosen: Text = play.railway.timetable.request?.name else ""

  <label>
    "The next train"
    <select value={@chosen} on.change={play.request(Service.from_name(value))}>
      <option value="">"Whatever the timetable brings"</option>
      for service in Service.all { <option value={service.name}>{service.label}</option> }
    </select>
  </label>
}
