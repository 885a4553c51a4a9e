import ../county/book
import ../county/examples { Example }
import ../rules/damage { Answer, Question, Work }
import ../rules/fixtures { area, damage_at, date, record_for }
import ../rules/follow_ups
import ../rules/records { Record }

// The example's damage, once for each way of answering its questions.
fn every_telling(example: Example) -> List<Damage> {
  today = date("2027-05-01")
  :ready(found) = example.entry(today).read(today) else panic("an example can't be read")
  var tellings: List<Damage> = [found]
  for question in follow_ups.questions(book.all, found) {
    tellings = tellings.flat_map(so_far => Answer.all.map(answer => {
      var told = so_far
      told.answers[question] = answer
      told
    }))
  }

  tellings
}

// The places in the paragraph that has this heading, without the reasons that follow them.
fn listed_under(heading: Str, letter: Str) -> List<Text> {
  (_, some(rest)) = letter.cut_text("{heading}:\n") else return []
  rest.cut_text("\n\n").0.lines().map(line => "{line.cut_text("). ").0})")
}

fn bullets(found: Damage, shares: [Portion]) -> List<Text> {
  shares.map(portion => "• {places.in_full(found.road, portion.area)}")
}

test "however an example is answered, each message lists just its party's jobs and disputes" {
  for found in Example.all.flat_map(every_telling) {
    shares = portions.divide(book.all, found)
    for notice in notices.for_damage(found, shares) {
      (party, letter) = (notice.party, write(notice, found, shares))
      jobs = shares.filter(portion => portion.ruling.verdict == :assigned(party))
      disputes = shares
        .filter(portion => portion.ruling.verdict is :disputed(_))
        .filter(portion => party == :engineer or portion.ruling.parties().has(party))
      expect letter.contains("{party.contact}: on May 1, 2027,")
      expect listed_under("this is your job", letter) == bullets(found, jobs)
      expect listed_under("isn't assigned to anyone yet", letter) == bullets(found, disputes)
      expect letter.contains("rule on whose job this is") == (party == :engineer)
      expect letter.contains("before you start the work")
        == (party.is_landowner and not jobs.is_empty())
    }
  }
}

test "however an example is answered, each message opens with its dangers" {
  for found in Example.all.flat_map(every_telling) {
    shares = portions.divide(book.all, found)
    (advice, wires) = (safety.advise(found), found.answer(:hazard(:wires)))
    for notice in notices.for_damage(found, shares) {
      preface = write(notice, found, shares).cut_text(notice.party.contact).0
      expect preface.contains("must be secured first") == (advice != :no_danger)
      expect preface.starts_with("DANGER TO TRAFFIC. {hazards.reason(advice)}")
        == (advice is :secure(_, _))
      expect preface.contains("KEEP AWAY from every part")
        == (wires == :yes and notice.party != :electric)
      expect preface.contains("Keep away from the tree until")
        == (found.work == :tree and wires == :unsure)
    }
  }
}

type RecordNumber = Int where 0 <= it < book.all.size
type Reach = Int where 0 <= it <= 2000

test "wherever anyone is told to wait for the co-op, it's asked to come, once and first" (
  number: RecordNumber,
  further: Reach,
  work: Work,
  others: Map<Question, Answer>,
) {
  record = book.all[number]
  var ground = copy record.areas()[0]
  ground.along.to += further
  for wires in Answer.all {
    var found = Damage { ..damage_at(ground, work: work), road: record.road, answers: others }
    found.answers[:hazard(:wires)] = wires
    shares = portions.divide(book.all, found)
    sent = notices.for_damage(found, shares).map(notice => write(notice, found, shares))
    waiting = sent.filter(letter => letter.contains("until the electric co-op says"))
    calls = sent.filter(letter => letter.contains("come now and make the wires safe"))
    if wires != :yes {
      expect waiting == [] and calls == []
      continue
    }

    expect calls == sent[..1] and waiting == sent[1..]
    expect sent.filter(letter => letter.contains("Pine Fork line desk:")) == calls
    expect calls[0].contains(
      "{record.road.title} at {places.along(ground.along)}, {places.across(record.road, ground)}."
    )
    expect not calls[0].contains("when your crew can")
  }
}

fn permit(id: Str, party: Party, question: Question) -> Record {
  Record { ..record_for(party, :permit), id, only_if: question }
}

// All the messages about one foot of the Okafors' land, which has these permits on it.
fn told_of(permits: [Record], answers: Map<Question, Answer> = Map()) -> Text {
  found = Damage { ..damage_at(area(0, 1, 20, 21)), answers }
  shares = portions.divide([record_for(:okafor, :deed)] + permits, found)
  notices.for_damage(found, shares).map(notice => write(notice, found, shares)).join("\n")
}

test "an owner isn't told that it touches her own driveway before anyone has said so" {
  letter = told_of([permit("DP-1", :okafor, :driveway(:okafor))])
  expect letter.contains("your job") and not letter.contains("It touches")
}

test "a permit that waits on water isn't said to wait on the wires" {
  letter = told_of([permit("WP-1", :drainage, :hazard(:water))])
  expect letter.contains("isn't known yet") and not letter.contains("wires")
}

test "whatever two permits wait on, a message says only what's been answered" {
  (wires, water) = (Question.hazard(:wires), Question.hazard(:water))
  driveway = Question.driveway(:okafor)
  pairs = [(driveway, wires), (driveway, water), (wires, water), (wires, driveway)]
  for (first, second) in pairs {
    for holder in [Party.okafor, Party.electric] {
      permits = [permit("P-1", :okafor, first), permit("P-2", holder, second)]
      for (one, other) in Answer.all.flat_map(one => Answer.all.map(other => (one, other))) {
        answers = Map.of([(first, one), (second, other)], pair => pair)
        letter = told_of(permits, answers: answers)
        is_assigned = letter.contains("your job")
        expect letter.contains("keep up (P-1") == (is_assigned and one == :yes)
        expect letter.contains("keep up (P-2") == (is_assigned and other == :yes)

        (_, some(rest)) = letter.cut_text("isn't known yet") else continue
        unknown = rest.cut_text(". ").0
        for (question, thing) in [(wires, "the wires"), (driveway, "the Okafor driveway")] {
          expect unknown.contains(thing) == (answers.get(question) == Answer.unsure)
        }
      }
    }
  }
}
