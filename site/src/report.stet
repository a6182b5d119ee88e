// What the page says about the world.
import ./cement/grid
import ./cement/survey { Survey }
import ./score { Score }
import ./sky { Phase }
import ./worker { Tool }
import ./world { World }

const try_the_trowel = "It's too stiff here for the board. Try the trowel."
const torn_soft = "The broom tore paste that's too soft. Let it stiffen."
const torn_wet = "The broom tore paste that's too wet. Let it dry."

pub data Report {
  phase: Phase = :afternoon,
  clock: Text = "",
  survey: Survey = Survey {},
  advice: Text = "",
  cracks: Text = "",
  puddles: Text = "",
  score: Score = Score {},
}

pub fn Report.on(world: World) -> Report {
  survey = Survey.of(world.slab, world.finish)
  tenths = world.puddles.map(found => tenths_shown(found.count, found.liters)) else 0
  Report {
    phase: world.sky().phase,
    clock: world.sky().clock(),
    survey,
    advice: advice(world, survey),
    cracks: describe_cracks(world.cracks.size),
    puddles: world.puddles.map(found => describe_puddles(found.count, found.liters)) else "",
    score: Score.of(survey, world.cracks.size, tenths),
  }
}

fn advice(world: World, survey: Survey) -> Text {
  claim if result == try_the_trowel {
    grid.cell_under(world.worker.at) is some(cell)
      and Tool.board.pressure <= world.slab.stiffness[cell] < Tool.trowel.pressure
  }

  tool = world.worker.tool
  if world.sky().phase != :afternoon {
    return "It's set for good. Now to see where the rain stands."
  }

  if tool == :broom and world.worker.tear is some(reason) {
    return if reason == :too_wet { torn_wet } else { torn_soft }
  }

  if world.worker.is_pressing
      and grid.cell_under(world.worker.at) is some(cell)
      and not world.slab.yields(cell, tool.pressure) {
    return refusal(tool, world.slab.yields(cell, Tool.trowel.pressure))
  }

  if world.sky().lateness > 0.85 { return "Rain is on the way. Last touches!" }
  if not world.street.bicycles.is_empty() { return "Ring, ring! Here comes a bicycle." }
  if world.sky().lateness > 0.45 and survey.set == 0 {
    return "The sunny end is setting. Finish that first."
  }

  purpose(tool)
}

pub table purpose(tool: Tool) -> Str {
  :board   => "Drag the board to carry the heaps into the hollows."
  :trowel  => "Rub with the trowel to smooth out prints and sink the gravel."
  :stick   => "Write something that will last."
  :hand    => "Press to leave a handprint. Everybody does."
  :ball    => "Toss the ball on the lawn to lure a dog away."
  :jointer => "Drag across the path to cut a joint, so that it won't crack."
  :broom   => "Sweep stiff, dry paste for grip. Inspect shows what's ready."
}

table refusal(tool: Tool, yields_to_trowel: Bool) -> Str {
  :board | true => try_the_trowel
  :broom | _    => "It's too hard here for the broom."
  else          => "It's too hard here to move."
}

fn describe_cracks(count: Int) -> Text {
  if count == 0 { "No cracks." } else { "{count.with_noun("crack", "cracks")}." }
}

// The words and the score both use this, so the player only loses what's shown.
fn tenths_shown(count: Int, liters: F64) -> Size {
  if count == 0 or liters < 0.1 { 0 } else { (liters * 10.0).round().to_int_clamped(0, 1_000_000) }
}

fn describe_puddles(count: Int, liters: F64) -> Text {
  if count == 0 { return "Not a single puddle." }
  tenths = tenths_shown(count, liters)
  amount: Text = if tenths == 0 { "less than 0.1" } else { "{tenths / 10}.{tenths % 10}" }
  "{count.with_noun("puddle", "puddles")}, holding {amount} liters of rain."
}
