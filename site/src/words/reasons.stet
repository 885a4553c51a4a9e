// How records and rulings are explained.
import ../rules/damage { Damage, Work }
import ../rules/records { Record }
import ../rules/ruling { Ruling }
import ../rules/terms { Season, Term }
import ./english

// Returns, for example, "AG-11, Winter plow turnaround".
pub fn citation(record: Record) -> Text { "{record.id}, {record.title}" }

pub fn work(record: Record) -> Text {
  if Work.all.all(kind => record.work.has(kind)) { return "all work" }
  english.list(record.work.map(kind => "{kind.plural}"))
}

pub fn side(record: Record) -> Text {
  name = record.road.side_name(record.side)
  if record.side == :both { name } else { "the {name}" }
}

fn season(days: Season) -> Text {
  "{english.month_day(days.first)} to {english.month_day(days.last)}"
}

pub fn term(dates: Term) -> Text {
  parts = [
    dates.season.map(days => "{season(days)} each year"),
    dates.first.map(first => "from {english.date(first)}"),
    dates.last.map(last => "through {english.date(last)}"),
  ].filter_map(part => part)
  if parts.is_empty() { "at all times" } else { parts.join(", ") }
}

pub fn who(decision: Ruling) -> Text {
  names = decision.parties().map(party => "{party.short}").join(" or ")
  match decision.verdict {
    :assigned(party) => party.title
    :disputed(:no_record) => "Disputed: no owner on record"
    :disputed(_) => "Disputed: {names}"
  }
}

pub fn why(decision: Ruling, found: Damage) -> Text {
  applying = decision.basis.filter(record => record.standing(found) == :applies)
  waiting = decision.basis.filter(record => record.standing(found) == :awaits_answer)
  rivals = decision.basis.map(record => "{record.id} ({record.party.short})")
  match decision.verdict {
    :assigned(_) => applying.map(grounds).join(" ")
    :disputed(:no_record) => "No right-of-way or deed covers this ground."
    :disputed(:conflict) =>
      "{english.list(rivals)} {if rivals.size == 2 { "both" } else { "all" }} cover this ground."
    :disputed(:unanswered) => "It isn't known yet whether this touches {waiting.map(thing_permitted).join(" or ")}. That decides between {english.list(rivals)}."
  }
}

fn thing_permitted(record: Record) -> Text {
  match record.only_if {
    some(:driveway(holder)) => "the {holder.short} driveway"
    some(:hazard(:wires)) => "the wires"
    else => "what {record.id} covers"
  }
}

fn grounds(record: Record) -> Text {
  match record.kind {
    :right_of_way => "Inside the right-of-way ({citation(record)})."
    :deed => "On private land, past the right-of-way ({citation(record)})."
    :agreement => "An agreement covers {work(record)} here ({citation(record)})."
    :permit => "It touches what the permit holder has to keep up ({citation(record)})."
  }
}

// Says whether a record counts for this damage, and if not, why.
pub fn standing(record: Record, found: Damage) -> Text {
  match record.standing(found) {
    :applies => "Applies"
    :awaits_answer => "Waits on your answer"
    :other_road => "Is for another road"
    :not_started => "Isn't in force yet"
    :expired => "Has expired"
    :other_work => "Doesn't cover {found.work.plural}"
    :out_of_season => "Is out of season"
    :not_touched => "Isn't touched by the damage"
  }
}
