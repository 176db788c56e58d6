// What's made of a finished journey: its facing verses, and the name that she earns.
import ./desert { Couplet, Omen, Reply }
import ./journey { Journey, Mark, Step, Visit, visits_descend }

// An outward deed, and its homecoming if she came back to it.
pub data Facing { stop: Int, mark: Mark, visit: Visit? }

pub fn facings(trip: Journey) -> List<Facing> {
  claim result.size == trip.marks.size
  claim every i, facing in result {
    facing.stop == i + 1 and facing.mark == trip.marks[i] and match facing.visit {
      some(visit) => visit.stop == i + 1 and trip.visits.has(visit)
      none => every visit in trip.visits { visit.stop != i + 1 }
    }
  }

  List.filled_by(trip.marks.size, i => Facing {
    stop: i + 1,
    mark: trip.marks[i],
    visit: trip.visit_to(i + 1),
  })
}

pub fn Facing.omen(self) -> Omen? {
  visit = try @visit
  @mark.deed.scene(@mark.season_at(visit.met_at)).omen
}

pub fn Facing.homeward_verse(self) -> List<Couplet> {
  visit = @visit else return [@mark.deed.unmet]
  scene = @mark.deed.scene(@mark.season_at(visit.met_at))
  reply = visit.reply else return [scene.verse]
  [scene.verse, reply.verse]
}

// Whatever she did afterward, the saga sings the scene of the second at which she chose her reply,
// and then that reply, unless noon cut it short.
pub proof fn sings_what_she_faced(trip: Journey, step: Step, reply: Reply, facing: Facing) {
  require trip.steps.has(step) and step.offer.choice == :reply(reply)
  require facings(trip).has(facing) and facing.stop == step.stop

  spec scene = trip.marks[step.stop - 1].scene_at(step.began)
  claim facing.omen() == scene.omen
  claim if step.is_finished() {
    facing.homeward_verse() == [scene.verse, reply.verse]
  } else {
    facing.homeward_verse() == [scene.verse]
  }

  visits_descend(trip)
}

// A finished saga invents no meeting: where she chose no reply, it has the verse for a deed unmet.
pub proof fn sings_nothing_else(trip: Journey, facing: Facing) {
  require trip.is_over() and facings(trip).has(facing)
  require every step in trip.steps {
    step.stop != facing.stop or step.offer.choice is not :reply(_)
  }

  claim facing.omen() is none
    and facing.homeward_verse() == [trip.marks[facing.stop - 1].deed.unmet]
}

spec fn is_debt(mark: Mark) -> Bool { mark.deed.verb is :borrow | :promise }

// How many loans and promises she took on, and how many of them she settled.
pub data Debts { made: Int, kept: Int }

pub fn debts(trip: Journey) -> Debts {
  claim result.made == trip.marks.count(mark => is_debt(mark))
  claim result.kept == range_list(0, trip.marks.size)
    .count(i => is_debt(trip.marks[i]) and trip.has_kept_word(i + 1))

  var made = 0, kept = 0
  for i, mark in trip.marks {
    if not mark.deed.verb.is_debt { continue }
    made += 1
    if trip.has_kept_word(i + 1) { kept += 1 }
  }

  Debts { made, kept }
}

type Word = kept | never_given | broken

fn Debts.word(self) -> Word {
  if @made == 0 { :never_given } else if @kept == @made { :kept } else { :broken }
}

pub table Name        | title: Str                | how: Str                           | first_line: Str                                    | second_line: Str {
  poor_but_true       | "the Poor but True"       | "Under 6 crumbs, word kept"        | "She brought back little but her word, unbroken,"  | "and where that's prized, her name is often spoken."
  light_footed        | "the Light-Footed"        | "Under 6 crumbs, no debts made"    | "She asked for nothing, and she brought a bite,"   | "and no one ever saw a step so light."
  empty_worded        | "the Empty-Worded"        | "Under 6 crumbs, word broken"      | "She sold her word, and did not get a lot."        | "The desert has a memory. She has not."
  well_remembered     | "the Well-Remembered"     | "6 to 11 crumbs, word kept"        | "She fed her own, and paid each stranger's due,"   | "and all along the road they bless her too."
  unbeholden          | "the Unbeholden"          | "6 to 11 crumbs, no debts made"    | "She begged no favor, and she swore no vow."       | "They eat her bread, and do not ask her how."
  slippery            | "the Slippery"            | "6 to 11 crumbs, word broken"      | "The nest dines well. It might be best, they say," | "if next time she goes out some other way."
  shade_of_her_people | "the Shade of Her People" | "12 crumbs or more, word kept"     | "A feast brought home, and every promise paid:"    | "ten thousand daughters flourish in her shade."
  mountain_mover      | "the Mountain-Mover"      | "12 crumbs or more, no debts made" | "She moved the world, and owed it not a grain."    | "They had to dig the gate, and dig again."
  magnificent_thief   | "the Magnificent Thief"   | "12 crumbs or more, word broken"   | "Oh, what a feast! And oh, how it was got!"        | "The nest will sing of her. The road will not."
  sun_taken           | "the Sun-Taken"           | "Still out at noon"                | "Her sisters leave a gap in every line,"           | "and say, when something glitters, “See her shine.”"
}

// The name for a journey that's over.
pub fn name_earned(trip: Journey) -> Name {
  claim (result == :sun_taken) == (trip.phase != :home)

  // Her load picks three of the other nine names, and her word picks one of the three.
  claim if trip.phase == :home {
    (result is :poor_but_true | :light_footed | :empty_worded) == (trip.load < 6)
      and (result is :shade_of_her_people | :mountain_mover | :magnificent_thief)
        == (trip.load >= 12)
  }

  claim if trip.phase == :home {
    (result is :light_footed | :unbeholden | :mountain_mover)
      == every mark in trip.marks { not is_debt(mark) }
  }

  claim if trip.phase == :home {
    (result is :empty_worded | :slippery | :magnificent_thief)
      == any i, mark in trip.marks { is_debt(mark) and not trip.has_kept_word(i + 1) }
  }

  if trip.phase == :home { name_for(trip.load, debts(trip).word()) } else { :sun_taken }
}

table name_for(crumbs: Int, word: Word) -> Name {
  ..6   | :kept        => :poor_but_true
  ..6   | :never_given => :light_footed
  ..6   | :broken      => :empty_worded
  6..12 | :kept        => :well_remembered
  6..12 | :never_given => :unbeholden
  6..12 | :broken      => :slippery
  _     | :kept        => :shade_of_her_people
  _     | :never_given => :mountain_mover
  _     | :broken      => :magnificent_thief
}
