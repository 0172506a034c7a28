// Two travelers want the same things from two trays, and the desk does things in a random order.
// The proved rules only say what can't happen. This also checks that everything else is accepted.
import calls { ExportCall, Seen }
import random
import server/scenarios { TestClient }
import ../share/stages { Stage }
import ./account { joined }
import ./claims
import ./desk
import ./helpers {
  dispose_call, file_claim, hired, log_tray, release_call, rule_out_call, thing, verify_call,
}
import ./main { play }
import ./review
import ./trays
import ./verifying

with scenarios

// Each tray has all three, and each claim has the first two, under the same ids.
table Item | id: Int | is_distinctive: Bool | is_claimed: Bool {
  phone    | 1       | true                 | true
  belt     | 2       | false                | true
  watch    | 3       | true                 | false
}

const things = [
  thing(:phone, :black, "Cracked"), thing(:belt, :brown), thing(:watch, :gold, "B.K."),
]

const claim_numbers = [1001, 1002]
const tray_numbers = [1, 2]

type Action =
  | verify
  | undo
  | release
  | release_as_companion
  | rule_out
  | restore
  | close
  | withdraw
  | reopen
  | dispose

// Some come more than once, so that most runs get as far as returning things.
const actions: List<Action> = [
  :verify, :verify, :verify, :verify, :release, :release, :release, :release, :release, :release,
  :release_as_companion, :undo, :rule_out, :restore, :restore, :close, :withdraw, :reopen, :reopen,
  :reopen, :dispose, :dispose, :dispose,
]

// `covered` is what the tray accounted for when it was ruled out.
data Step { action: Action, number: Int, tray: Int, item: Item, covered: List<Item> = [] }

// The rules in NOTES.md. It keeps the steps that were accepted and still stand, and what each tray
// accounted for when it was last verified for a claim.
data Model { steps: List<Step> = [], when_verified: Map<(Int, Int), List<Item>> = Map() }

fn Model.standing(self, action: Action, number: Int) -> List<Step> {
  @steps.filter(it => it.action == action and it.number == number)
}

fn Model.has(self, action: Action, number: Int, tray: Int) -> Bool {
  @standing(action, number).any(it => it.tray == tray)
}

fn Model.returned(self, number: Int) -> List<Step> {
  @standing(:release, number) + @standing(:release_as_companion, number)
}

fn Model.has_collected(self, number: Int, tray: Int) -> Bool {
  @returned(number).any(it => it.tray == tray)
}

fn Model.is_missing(self, number: Int, item: Item) -> Bool {
  item.is_claimed and not @standing(:release, number).any(it => it.item == item)
}

// The steps that have verified, released or disposed of an object.
fn Model.taking(self, tray: Int, item: Item) -> List<Step> {
  @steps.filter(
    it => it.action is :verify | :release | :release_as_companion | :dispose
      and it.tray == tray
      and it.item == item
  )
}

fn Model.stage(self, number: Int) -> Stage {
  verified = @standing(:verify, number)
  if not @standing(:close, number).is_empty() { return :closed }
  if not @standing(:withdraw, number).is_empty() { return :withdrawn }
  if verified.any(it => not @has_collected(number, it.tray)) { return :ready }
  if not Item.all.any(item => @is_missing(number, item)) { return :completed }
  if verified.is_empty() { :searching } else { :part_returned }
}

fn Model.accounted_for(self, number: Int, tray: Int) -> List<Item> {
  Item.all.filter(item => @is_missing(number, item) and @taking(tray, item).is_empty())
}

fn Model.is_ruled_out(self, number: Int, tray: Int) -> Bool {
  @standing(:rule_out, number)
    .any(it => it.tray == tray and @accounted_for(number, tray).all(item => it.covered.has(item)))
}

// Each suggested tray and how many lines it accounts for, with the best first.
fn Model.suggested(self, number: Int) -> List<(Int, Int)> {
  if not @stage(number).is_open { return [] }

  tray_numbers
    .filter(tray => not @has(:verify, number, tray) and not @is_ruled_out(number, tray))
    .map(tray => (tray, Int(@accounted_for(number, tray).size)))
    .filter(it => it.1 > 0)
    .sorted_by(it => -it.1)
}

// No tray here is late.
fn Model.wants(self, number: Int, tray: Int) -> Bool {
  @stage(number).is_open
    and (@has(:verify, number, tray) or @suggested(number).any(it => it.0 == tray))
}

// Each tray and object, in order.
fn Model.no_longer_here(self, number: Int) -> List<(Int, Int)> {
  @steps
    .filter(it => it.action is :dispose and @stage(number).is_open and @is_missing(number, it.item))
    .map(it => (it.tray, it.item.id))
    .sorted()
}

fn Model.waiting(self, number: Int) -> List<Item> {
  uncollected = @standing(:verify, number).filter(it => not @has_collected(number, it.tray))
  Item.all.filter(item => {
    @is_missing(number, item) and uncollected.any(it => @when_verified[(number, it.tray)].has(item))
  })
}

fn Model.allows(self, step: Step) -> Bool {
  Step { action, number, tray, item, .. } = step
  (stage, is_verified) = (@stage(number), @has(:verify, number, tray))
  may_release = is_verified
    and stage is not (:closed | :withdrawn)
    and @taking(tray, item).all(it => it.action is :verify and it.number == number)
    and (@has_collected(number, tray) or @steps.has(Step { ..step, action: :verify }))
  match action {
    :verify => item.is_distinctive
      and @taking(tray, item).is_empty()
      and @suggested(number).any(it => it.0 == tray)
    :undo => @steps.has(Step { ..step, action: :verify }) and not @has_collected(number, tray)
    :release => may_release and @is_missing(number, item)
    :release_as_companion => may_release
    :rule_out => stage.is_open and not is_verified
    :restore | :close | :withdraw => stage.is_open
    :reopen => stage is :closed | :withdrawn
    :dispose => @taking(tray, item).is_empty() and not claim_numbers.any(it => @wants(it, tray))
  }
}

fn Model.apply(edit self, step: Step) {
  before = copy self
  @steps.retain(
    it => it.number != step.number or not match step.action {
      :undo => it.action is :verify and it.tray == step.tray
      :rule_out | :restore => it.action is :rule_out and it.tray == step.tray
      :close | :withdraw => it.action is :verify and not before.has_collected(it.number, it.tray)
      :reopen => it.action is :close | :withdraw
      else => false
    }
  )

  if step.action is :verify {
    @when_verified[(step.number, step.tray)] = @accounted_for(step.number, step.tray)
  }

  covered = if step.action is :rule_out { @accounted_for(step.number, step.tray) } else { [] }
  @steps.push(Step { ..step, covered })
}

fn Model.draw_step(self, edit rng: random.Rng, number: Int) -> Step {
  action = actions[rng.below(actions.size)]

  // Nothing else can leave a tray until its verified object has, so most releases try that.
  if action is :release | :release_as_companion
      and @standing(:verify, number).first_where(it => not @has_collected(number, it.tray))
        is some(waiting)
      and rng.below(4) > 0 {
    return Step { ..waiting, action }
  }

  Step { action, number, tray: tray_numbers[rng.below(2)], item: Item.all[rng.below(3)] }
}

fn call_for(clerk: TestClient, step: Step, stage: Stage) -> ExportCall<()> {
  Step { action, number, tray, item, .. } = step
  match action {
    :verify => verify_call(clerk, number, tray, item.id)
    :undo => Server.verifying.undo(number, tray, item.id)
    :release => release_call(clerk, number, tray, [(item.id, item.id)])
    :release_as_companion => release_call(clerk, number, tray, [(item.id, none)])
    :rule_out => rule_out_call(clerk, number, tray)
    :restore => Server.verifying.restore(number, tray)
    :close => Server.desk.close(number, Seen.of(stage))
    :withdraw => Server.claims.withdraw(number, Seen.of(stage))
    :reopen => Server.desk.reopen(number)
    :dispose => dispose_call(clerk, tray, [item.id], :police)
  }
}

test "the desk accepts just what a plain model does, and both sides see the same claim" (
  seed: u32,
) {
  set_time_limit(2m)
  play(() => {
    (cy, travelers) = (hired("cy", :clerk), [joined("ann"), joined("bo")])
    for _ in tray_numbers { _ = log_tray(cy, "07:10", things) }
    for traveler in travelers { _ = file_claim(traveler, "07:00", "07:30", things[..2]) }

    var model = Model {}, rng = random.new(seed)
    for _ in 0..92 {
      whose = rng.below(2)
      step = model.draw_step(edit rng, claim_numbers[whose])

      sender = if step.action is :withdraw { copy travelers[whose] } else { copy cy }
      reply = sender.post_call(call_for(cy, step, model.stage(step.number)))

      // A 500 would mean that only `State.rules` had stopped it.
      expect reply.status() == if model.allows(step) { 200 } else { 400 }
      if not model.allows(step) { continue }

      model.apply(step)
      for i, number in claim_numbers { check_claim(model, number, cy, travelers[i]) }
    }
  })
}

fn check_claim(model: Model, number: Int, clerk: TestClient, traveler: TestClient) {
  (at_desk, own) =
    (clerk.send(Server.review.one(number, 5)), traveler.send(Server.claims.one(number)))
  expect own.stage == model.stage(number) and at_desk.stage == own.stage

  // Whatever the model says, the desk only keeps an object for someone who's told to come for it.
  for tray in tray_numbers {
    owners = clerk.send(Server.trays.one(tray)).owners
    expect own.stage is :ready or owners.all(it => it.claim_number != number or it.is_released)
  }

  expect at_desk.suggested.map(it => (it.number, it.accounted_for)) == model.suggested(number)
  expect at_desk.no_longer_here.map(it => (it.tray_number, it.object.id))
    == model.no_longer_here(number)
  expect at_desk.verified.map(it => (it.tray.number, it.proof.id))
    == model.standing(:verify, number).map(it => (it.tray, it.item.id)).sorted()
  expect own.waiting.map(it => it.kind.name) == model.waiting(number).map(it => it.name)
  expect own.returned.map(it => (it.object.kind.name, it.line_id is none)).sorted()
    == model.returned(number).map(it => (it.item.name, it.action is :release_as_companion)).sorted()
}
