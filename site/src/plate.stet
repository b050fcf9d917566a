// The plate, on which her words appear in every treatment that's still possible.
import ./closer_look { CloserLook }
import ./desk
import ./drawing { Specimen }
import ./field_notes { gloss }
import ./house_style { Treatment }
import ./lettered { rows_for }
import ./seating { Seat, seat }

pub view Plate() {
  var examined: Treatment? = none
  live seats = Treatment.all.map(treatment => seat(treatment, desk.key.answers))

  <section class="plate" aria-label="Specimens">
    <header>
      <h2 class="running-head">"Plate I · The house style"</h2>
      <p class="tally" role="status">
        if desk.remaining is [only] {
          "Identified: {only.title}"
        } else {
          "{desk.remaining.size} of {Treatment.all.size} still possible"
        }
      </p>
    </header>
    <ul class="seats" style.--count={desk.remaining.size}>
      for place in @seats key place.treatment {
        <Seated place={place} on.examine={@examined = place.treatment}/>
      }
    </ul>
    if desk.remaining == Treatment.all {
      <p class="hint">"Choose any specimen for a closer look, and the guide’s notes on it."</p>
    } else {
      <RuledOut seats={@seats}/>
    }
  </section>
  if @examined is some(treatment) {
    <CloserLook treatment={treatment} on.close={@examined = none}/>
  }
}

view Seated(place: Seat, on.examine) {
  live treatment = place.treatment
  live is_gone = place.ruled_out_by is not none

  <li
    class={if @is_gone { "seat gone" } else { "seat standing" }}
    class.doubtful={not @is_gone and not desk.would_remain.has(@treatment)}
    inert={@is_gone}
    style.--position={place.position}
    style.--count={place.count}
  >
    <button class="plain" aria-label="Look closer: {@treatment.title}" on.click={on.examine()}>
      <Specimen treatment={@treatment} rows={rows_for(@treatment)}/>
      <span class="legend">
        <b>{@treatment.number()}</b> <span class="name">{@treatment.title}</span>
        <small>{gloss(@treatment)}</small>
      </span>
    </button>
  </li>
}

view RuledOut(seats: [Seat]) {
  <ul class="ruled-out" aria-label="Ruled out">
    for answer in desk.key.answers key answer.question() {
      gone = seats.filter(place => place.ruled_out_by == answer)
      if gone.is_empty() { continue }
      <li>
        "“{answer.label()}” ruled out " <i>{gone.map(place => place.treatment.title).join(", ")}</i>
      </li>
    }
  </ul>
}
