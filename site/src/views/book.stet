// The finished saga, laid out with each outward deed facing its homecoming.
import ../art/plates
import ../places/sahara
import ../rules/desert { Couplet }
import ../rules/journey { Journey }
import ../rules/saga { Facing }
import ../rules/sun { noon }
import ./stage { Plate }
import ./verse { Verse }
import ./wording

// `children` go under the title.
pub view Book(trip: Journey, children: view()) {
  <article class="book">
    <header>
      <p class="eyebrow">"The saga of"</p>
      <h2 tabindex="-1" autofocus>"Argenta {saga.name_earned(trip).title}"</h2>
      <p class="dateline">{wording.dateline(trip.desert)}</p>
      <p class="summary">{summary(trip)}</p>
      children()
    </header>
    <div class="pages">
      <div class="running-heads">
        <p>"There"<small>"read downward"</small></p>
        <p>"and Back"<small>"read upward"</small></p>
      </div>
      <Threshold trip={trip}/>
      for facing in saga.facings(trip) key facing.stop { <Spread trip={trip} facing={facing}/> }
      if trip.burden is some(burden) {
        <section class="turning">
          <h3>{sahara.name_of(trip.desert, trip.desert.far_end())}</h3>
          <Plate shot={plates.turning(trip)}/>
          <Verse couplets={[sahara.far_end, burden.verse]}/>
        </section>
      }
    </div>
  </article>
}

fn summary(trip: Journey) -> Text {
  crumbs = trip.load.with_noun("crumb", "crumbs")
  if trip.phase == :caught {
    return "Noon caught her {wording.whereabouts(trip)}, under a load of {crumbs}."
  }

  debts = saga.debts(trip)
  word = if debts.made == 0 {
    "She owed nothing to anyone."
  } else {
    "She kept her word {debts.kept} of {debts.made.with_noun("time", "times")}."
  }

  "Home with {crumbs} and {noon - trip.now} s to spare. {word}"
}

view Threshold(trip: Journey) {
  <section class="spread">
    <h3>{sahara.name_of(trip.desert, 0)}</h3>
    <div class="there">
      <Plate shot={plates.setting_out(trip)}/><div><Verse couplets={sahara.setting_out}/></div>
    </div>
    <p class="gutter"><b>"{min(trip.now, noon)} s"</b><small>"later"</small></p>
    <div class="back">
      <Plate shot={plates.ending(trip)}/><div><Verse couplets={last_verse(trip)}/></div>
    </div>
  </section>
}

fn last_verse(trip: Journey) -> List<Couplet> {
  name = saga.name_earned(trip)
  [
    if trip.phase == :home { sahara.welcome } else { sahara.elegy },
    [name.first_line, name.second_line],
  ]
}

view Spread(trip: Journey, facing: Facing) {
  place = trip.desert.places[facing.stop - 1]

  <section class="spread">
    <h3>{place.name}</h3>
    <div class="there">
      <Plate shot={plates.deed(trip, facing.stop)}/>
      <div>
        <p class="rubric">{facing.mark.deed.verb.label}</p>
        <Verse couplets={[place.verse, facing.mark.deed.verse]}/>
      </div>
    </div>
    <p class="gutter">
      if facing.visit is some(visit) {
        <b>"{visit.met_at - facing.mark.left_at} s"</b><small>"later"</small>
      } else {
        <b>"never"</b>
      }
    </p>
    <div class="back" class.unmet={facing.visit is none}>
      <Plate shot={plates.homecoming(trip, facing.stop)}/>
      <div>
        <p class="rubric" data-omen={facing.omen()?.name}>{rubric(trip, facing)}</p>
        <Verse couplets={facing.homeward_verse()}/>
      </div>
    </div>
  </section>
}

fn rubric(trip: Journey, facing: Facing) -> Text {
  meeting = match facing.omen() {
    some(:help) => "Help"
    some(:trouble) => "Trouble"
    none => if facing.stop > trip.stop { "Passed by" } else { "Never reached" }
  }

  if not facing.mark.deed.verb.is_debt { return meeting }
  "{meeting} · word {if trip.has_kept_word(facing.stop) { "kept" } else { "broken" }}"
}
