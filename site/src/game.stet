// Runs the world: passes it the player's orders, steps it 60 times a second, and draws each frame.
import browser
import gpu
import graphics
import shading { Vec2, vec2 }
import ./paint/framing { Framing }
import ./paint/scene
import ./report { Report }
import ./worker { Tool }
import ./world { World, step_seconds }

const report_milliseconds = 400.0

// Orders wait in a queue, so that a click that's over within one frame still counts.
type Order = point(at: Vec2, is_pressed: Bool) | lift | take_up(Tool) | call_it_a_day

pub var has_gpu: Bool? = none
pub var tool = Tool.board
pub var latest = Report {}
var screen: HTMLCanvasElement? = none
var orders: List<Order> = []

// The first afternoon is always the same one.
var seed = 1

// The pointer that's pressing the tool. Any other finger is ignored until that one lifts.
var presser: Int? = none

pub fn show_on(canvas: HTMLCanvasElement) { @screen = canvas }

pub fn take_up(chosen: Tool) {
  @tool = chosen
  @orders.push(:take_up(chosen))
}

pub fn call_it_a_day() { @orders.push(:call_it_a_day) }

pub fn pour_another() {
  @seed += 1 + Random.below(1000)
  take_up(:board)
}

pub fn press(event: PointerEvent) {
  if @presser is none and event.button == 0 and @has_gpu == true { @presser = event.id }
  move(event)
}

pub fn release(event: PointerEvent) {
  if @presser == event.id { @presser = none }
  move(event)
}

pub fn move(event: PointerEvent) {
  if @presser is some(id) and id != event.id { return }
  size = vec2(F32(event.width), F32(event.height)).max(vec2(1, 1))
  at = Framing(size.x, size.y).point_at(vec2(F32(event.x), F32(event.y)) / size)
  @orders.push(:point(at, @presser is not none))
}

// A canceled touch has no place of its own, so the tool is lifted where it is.
pub fn cancel(event: PointerEvent) {
  if @presser == event.id { lift() }
}

fn lift() {
  @presser = none
  @orders.push(:lift)
}

// A release in another window, or over the browser's menu, is never reported.
task lift_when_interrupted {
  loop {
    await Window.wait_for(["blur", "contextmenu"])
    lift()
  }
}

fn obey(edit world: World, order: Order) {
  match order {
    :point(at, is_pressed) => world.point(at, is_pressed)
    :lift => world.point(world.worker.at, false)
    :take_up(chosen) => world.take_up(chosen)
    :call_it_a_day => world.call_it_a_day()
  }
}

// A browser may take its GPU away, as after a long sleep, and then have none for a while.
task find_gpu {
  loop {
    @has_gpu = await gpu.start()
    if @has_gpu == true {
      await gpu.lost()
      @has_gpu = none
      lift()
    }

    await sleep(2s)
  }
}

// The afternoon waits while there's no GPU, and goes on from where it was.
task play {
  restart on @seed

  var world = World(@seed)
  var last_frame = await Window.next_frame(), unspent = step_seconds / 4.0, next_report = 0.0
  loop {
    now = await Window.next_frame()

    // Steps are all the same length. A hidden tab gets no frames, so the gap is limited.
    unspent = min(unspent + (now - last_frame) / 1000.0, 6.25 * step_seconds)
    last_frame = now
    for order in replace(edit @orders, []) { obey(edit world, order) }
    canvas = @screen else continue
    if @has_gpu != true { continue }

    while unspent >= step_seconds {
      world.step()
      unspent -= step_seconds
    }

    if now >= next_report {
      (@latest, next_report) = (Report.on(world), now + report_milliseconds)
    }

    graphics.resize_to_display(canvas, most_pixels: 2_600_000)
    scene.draw(world, canvas)
  }
}
