// What the page says about the world.
import ./cement/finish { Readiness }
import ./cement/grid
import ./cement/joints
import ./cement/survey { Survey, percent }
import ./score { Score }
import ./sky { Phase }
import ./worker { Tool }
import ./world { World }

const try_the_trowel = "It's too stiff here for the board. Try the trowel."
const try_the_jointer = "A long panel will crack. Cut across it with the jointer."
const try_the_broom = "Some paste is ready. Sweep it with the broom for grip."
const dry_for_the_broom = "Let the water dry, and then sweep with the broom for grip."
const torn_soft = "The broom tore paste that's too soft. Let it stiffen."
const torn_wet = "The broom tore paste that's too wet. Let it dry."
const no_mark_to_undo = "There's nothing to undo."
const too_late_to_undo = "That mark has set, so there's nothing to undo."

// The jointer is suggested once there's been time to level, and while one pass still makes a joint.
const lateness_for_joints: F32 = 0.16
const stiffest_for_joints = 65_000

// The broom is suggested once this percentage of the path is stiff enough, and has no grip.
const worth_sweeping = 3

pub data Report {
  phase: Phase = :afternoon,
  clock: Text = "",
  survey: Survey = Survey {},
  advice: Text = "",
  cracks: Text = "",
  puddles: Text = "",
  score: Score = Score {},
}

pub fn Report.on(world: World) -> Report {
  survey = Survey.of(world.slab, world.finish)
  tenths = world.puddles.map(found => tenths_shown(found.count, found.liters)) else 0
  Report {
    phase: world.sky().phase,
    clock: world.sky().clock(),
    survey,
    advice: advice(world, survey),
    cracks: describe_cracks(world.cracks.size),
    puddles: world.puddles.map(found => describe_puddles(found.count, found.liters)) else "",
    score: Score.of(survey, world.cracks.size, tenths),
  }
}

fn advice(world: World, survey: Survey) -> Text {
  claim if result == try_the_trowel {
    grid.cell_under(world.worker.at) is some(cell)
      and Tool.board.pressure <= world.slab.stiffness[cell] < Tool.trowel.pressure
  }

  if world.last_mark.refusal.reason is some(reason) {
    return if reason == :has_set { too_late_to_undo } else { no_mark_to_undo }
  }

  tool = world.worker.tool
  if world.sky().phase != :afternoon {
    return "It's set for good. Now to see where the rain stands."
  }

  if tool == :broom and world.worker.tear.reason is some(reason) {
    return if reason == :too_wet { torn_wet } else { torn_soft }
  }

  if world.worker.is_pressing
      and grid.cell_under(world.worker.at) is some(cell)
      and not world.slab.yields(cell, tool.pressure) {
    return advice_on_hard_paste(tool, world.slab.yields(cell, Tool.trowel.pressure))
  }

  if world.sky().lateness > 0.85 { return "Rain is on the way. Last touches!" }
  if not world.street.bicycles.is_empty() { return "Ring, ring! Here comes a bicycle." }

  // This warning has a few seconds to itself, and then gives way to any job that can't wait.
  is_setting = world.sky().lateness > 0.45 and survey.set == 0
  if not is_setting or world.sky().lateness > 0.52 {
    if next_job(world) is some((needed, words)) {
      return if tool == needed { purpose(tool) } else { words }
    }
  }

  if is_setting { "The sunny end is setting. Finish that first." } else { purpose(tool) }
}

// The tool that the paste calls for now, and the words that lead to it.
fn next_job(world: World) -> (Tool, Str)? {
  if percent_unswept(world, :ready) >= worth_sweeping { return (Tool.broom, try_the_broom) }
  if percent_unswept(world, :too_wet) >= worth_sweeping { return (Tool.broom, dry_for_the_broom) }
  if world.sky().lateness < lateness_for_joints { return none }
  for crack in joints.cracks_in(world.slab.heights) {
    stiffness = world.slab.stiffness[grid.rows / 2 * grid.columns + crack]
    if stiffness <= stiffest_for_joints { return (Tool.jointer, try_the_jointer) }
  }

  none
}

fn percent_unswept(world: World, state: Readiness) -> Int {
  percent(
    cell => not world.finish.has_grip(cell) and world.finish.readiness(world.slab, cell) == state
  )
}

pub table purpose(tool: Tool) -> Str {
  :board   => "Drag the board to carry the heaps into the hollows."
  :trowel  => "Rub with the trowel to smooth out prints and sink the gravel."
  :stick   => "Write something that will last."
  :hand    => "Press to leave a handprint. Everybody does."
  :ball    => "Toss the ball on the lawn to lure a dog away."
  :jointer => "Drag across the path to cut a joint, so that it won't crack."
  :broom   => "Sweep stiff, dry paste for grip. Inspect shows what's ready."
}

table advice_on_hard_paste(tool: Tool, yields_to_trowel: Bool) -> Str {
  :board | true => try_the_trowel
  :broom | _    => "It's too hard here for the broom."
  else          => "It's too hard here to move."
}

fn describe_cracks(count: Int) -> Text {
  if count == 0 { "No cracks." } else { "{count.with_noun("crack", "cracks")}." }
}

// The words and the score both use this, so the player only loses what's shown.
fn tenths_shown(count: Int, liters: F64) -> Size {
  if count == 0 or liters < 0.1 { 0 } else { (liters * 10.0).round().to_int_clamped(0, 1_000_000) }
}

fn describe_puddles(count: Int, liters: F64) -> Text {
  if count == 0 { return "Not a single puddle." }
  tenths = tenths_shown(count, liters)
  amount: Text = if tenths == 0 { "less than 0.1" } else { "{tenths / 10}.{tenths % 10}" }
  "{count.with_noun("puddle", "puddles")}, holding {amount} liters of rain."
}
