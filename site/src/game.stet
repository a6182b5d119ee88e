// Runs the world: passes it the player's orders, steps it 60 times a second, and draws each frame.
import browser
import gpu
import graphics
import shading { Vec2, vec2 }
import ./cement/grid
import ./paint/framing { Framing }
import ./paint/scene
import ./report { Report }
import ./worker { Tool }
import ./world { World, step_seconds }

const report_milliseconds = 400.0

// How many cells a second the arrow keys move a tool, and how far off the path they can take it.
const arrow_speed: F32 = 120
const arrow_reach: Vec2 = vec2(24, 45)

table way_of(key: Str) -> Vec2? {
  "ArrowLeft"  => vec2(-1, 0)
  "ArrowRight" => vec2(1, 0)
  "ArrowUp"    => vec2(0, -1)
  "ArrowDown"  => vec2(0, 1)
  else         => none
}

type Presser = pointer(id: Int, is_finger: Bool) | space_bar

fn presser_of(event: PointerEvent) -> Presser { :pointer(event.id, event.touch) }

// Orders wait in a queue, so that a click that's over within one frame still counts.
type Order = point(at: Vec2, is_pressed: Bool) | lower | lift | take_up(Tool) | undo | call_it_a_day

pub var has_gpu: Bool? = none
pub var tool = Tool.board
pub var is_inspecting = false
pub var latest = Report {}
var screen: HTMLCanvasElement? = none
var orders: List<Order> = []

// The first afternoon is always the same one.
var seed = 1

// What's pressing the tool. Any other finger or key is ignored until that one lifts.
var presser: Presser? = none

var held_arrows = Map<Text, Vec2>()

pub fn show_on(canvas: HTMLCanvasElement) { @screen = canvas }

pub fn take_up(chosen: Tool) {
  @tool = chosen
  @orders.push(:take_up(chosen))
}

pub fn toggle_inspection() { @is_inspecting = not @is_inspecting }

pub fn undo() { @orders.push(:undo) }

pub fn call_it_a_day() { @orders.push(:call_it_a_day) }

pub fn pour_another() {
  @seed += 1 + Random.below(1000)
  @is_inspecting = false
  take_up(:board)
}

pub fn press(event: PointerEvent) {
  if event.button == 0 { bear_down(presser_of(event)) }
  move(event)
}

pub fn release(event: PointerEvent) {
  if @presser == presser_of(event) { @presser = none }
  move(event)
}

pub fn move(event: PointerEvent) {
  if @presser is some(holder) and holder != presser_of(event) { return }
  size = vec2(F32(event.width), F32(event.height)).max(vec2(1, 1))
  at = Framing(size.x, size.y).point_at(vec2(F32(event.x), F32(event.y)) / size)
  @orders.push(:point(at, @presser is not none))
}

// A canceled touch has no place of its own, so the tool is lifted where it is.
pub fn cancel(event: PointerEvent) {
  if @presser == presser_of(event) { let_go() }
}

// Returns whether the key is an arrow that now moves the tool.
pub fn hold_arrow(event: KeyEvent) -> Bool {
  if event.ctrl or event.alt or event.meta { return false }
  way = way_of(event.key) else return false
  @held_arrows[event.key] = way
  true
}

pub fn hold_space_bar() {
  bear_down(:space_bar)
  if @presser == Presser.space_bar { @orders.push(:lower) }
}

pub fn release_key(event: KeyEvent) {
  _ = @held_arrows.swap_remove(event.key)
  if event.key == " " and @presser == Presser.space_bar { let_go() }
}

// Moves the tool by one step's worth of the arrows that are held.
fn steer(edit world: World, framing: Framing) {
  if @held_arrows.is_empty() or @presser is some(:pointer(_, _)) { return }
  var way = vec2(0, 0)
  for _, arrow in @held_arrows { way += arrow }
  stride = framing.turn(way).normalize_or_zero() * (arrow_speed * step_seconds)
  aim = (world.worker.aim + stride).max(arrow_reach * -1).min(grid.size + arrow_reach)
  world.point(aim, @presser is not none)
}

fn bear_down(by: Presser) {
  if @presser is none and @has_gpu == true { @presser = by }
}

// Ends whatever press there is, and has the tool lifted where it stands.
fn let_go() {
  @presser = none
  @orders.push(:lift)
}

// A release over the browser's menu is never reported. A finger's long press asks for the menu too,
// but if one opens, the touch is canceled.
pub fn lift_for_menu() {
  if @presser is not some(:pointer(_, true)) { let_go() }
}

// A release in another window is never reported either.
task lift_on_leaving {
  loop {
    await Window.wait_for(["blur"])
    let_go()
    @held_arrows = Map()
  }
}

fn obey(edit world: World, order: Order) {
  match order {
    :point(at, is_pressed) => world.point(at, is_pressed)
    :lower => world.point(world.worker.aim, true)
    :lift => world.point(world.worker.aim, false)
    :take_up(chosen) => world.take_up(chosen)
    :undo => world.undo()
    :call_it_a_day => world.call_it_a_day()
  }
}

// A browser may take its GPU away, as after a long sleep, and then have none for a while.
task find_gpu {
  loop {
    @has_gpu = await gpu.start()
    if @has_gpu == true {
      await gpu.lost()
      @has_gpu = none
      let_go()
    }

    await sleep(2s)
  }
}

// The afternoon waits while there's no GPU, and goes on from where it was.
task play {
  restart on @seed

  var world = World(@seed)
  var last_frame = await Window.next_frame(), unspent = step_seconds / 4.0, next_report = 0.0
  loop {
    now = await Window.next_frame()

    // Steps are all the same length. A hidden tab gets no frames, so the gap is limited.
    unspent = min(unspent + (now - last_frame) / 1000.0, 6.25 * step_seconds)
    last_frame = now
    for order in replace(edit @orders, []) { obey(edit world, order) }
    canvas = @screen else continue
    if @has_gpu != true { continue }

    // This goes by the window, as the pointer does, since the canvas's own pixels are rounded.
    framing = Framing(F32(canvas.client_width), F32(canvas.client_height))
    while unspent >= step_seconds {
      steer(edit world, framing)
      world.step()
      unspent -= step_seconds
    }

    if now >= next_report {
      (@latest, next_report) = (Report.on(world), now + report_milliseconds)
    }

    graphics.resize_to_display(canvas, most_pixels: 2_600_000)
    scene.draw(world, canvas, framing, @is_inspecting)
  }
}
