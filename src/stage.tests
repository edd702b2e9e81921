import random
import ./acts { Act }
import ./geometry
import ./helpers { lost_bones, sunken }
import ./paint_scenery { paint_scenery }
import ./presses { Press, press_due }
import ./scenery { Flat, Ribbon, gravestone, lost_property, rake, window }
import ./screen { painted }

fn stage_with(flat: Flat) -> Stage { Stage.new(Scenery { flats: [flat] }, 20.0, length: 200.0) }

fn Stage.wait_seconds(edit self, seconds: F64) {
  for _ in 0..geometry.nearest(seconds / tick_seconds) { @tick() }
}

test "scattered bones slip through a gap, and gather beyond it" {
  var stage = stage_with(window(:brick, 80.0, 12.0, 6.0))
  stage.toggle()
  for _ in 0..2 { stage.steer(:up) }
  stage.wait_seconds(4.5)
  stage.toggle()
  stage.wait_seconds(1.0)
  expect Bone.all.all(bone => stage.puppet.skeleton.has(bone))
}

test "a joined skeleton crashes at a narrow gap, and loses the bone that hit" {
  var stage = stage_with(window(:brick, 80.0, 20.0, 6.0))
  stage.wait_seconds(4.5)
  expect lost_bones(stage) == [:right_hand] and stage.puppet.grip is :wide
}

test "a Space just after a crash is ignored" {
  var stage = stage_with(window(:brick, 80.0, 20.0, 6.0))
  while stage.news is none { stage.tick() }
  for _ in 0..ticks_per_second / 2 {
    stage.toggle()
    expect stage.puppet.grip is :wide
    stage.tick()
  }

  stage.toggle()
  expect stage.puppet.grip is :drawn_in
}

fn Stage.next_event(edit self) -> Event {
  @news = none
  while not @has_rolled_by() {
    @tick()
    if @news is some(news) { return news.event }
  }

  panic("nothing happened")
}

test "a crash by the skull alone throws the strings wide, and costs no bone" {
  var stage = stage_with(window(:brick, 80.0, 31.0, 9.0))
  expect stage.next_event() == :crashed(:skull)
  expect stage.puppet.grip is :wide and lost_bones(stage).is_empty()
}

test "landing on a gravestone is a crash" {
  var stage = stage_with(gravestone(51.0))
  stage.steer(:up)
  expect stage.next_event() is :crashed(:left_shin | :right_shin)
  expect stage.puppet.body(:skull).velocity.y > 0.0
}

fn Stage.is_against(self, bone: Bone, flat: Flat) -> Bool {
  (@puppet.body(bone).at.x + extent(bone).x + 0.5 - (flat.x - flat.half_width)).abs() < 0.001
}

test "a bone snags when it has been pressed on a flat for 0.6 seconds" {
  var stage = stage_with(window(:brick, 80.0, 8.0, 6.0)), ticks_against = 0
  stage.toggle()
  while stage.news is none {
    stage.tick()
    if stage.is_against(:right_shin, stage.scenery.flats[0]) { ticks_against += 1 }
  }

  expect stage.news?.event == :snagged(:right_shin)
  expect ticks_against * 10 == 6 * ticks_per_second
}

test "a flat drags the skull to its gap, and doesn't pass through it" {
  gap_y = each(8.0, 32.0)
  var stage = stage_with(window(:brick, 80.0, gap_y, 6.0))
  stage.toggle()
  while stage.puppet.body(:skull).at.x < stage.scenery.flats[0].x { stage.tick() }
  expect (stage.puppet.body(:skull).at.y - gap_y).abs() <= 6.0 - extent(:skull).y
}

test "missing a gap costs the two bones in front, and the rest are dragged through" {
  (gap_y, direction) = each((8.0, Direction.down), (32.0, Direction.up))
  var stage = stage_with(window(:brick, 80.0, gap_y, 6.0))
  stage.toggle()
  for _ in 0..each(0, 3) { stage.steer(direction) }
  stage.wait_seconds(7.0)
  expect lost_bones(stage) == [:right_hand, :right_shin]
  expect Bone.all.all(bone => lost_bones(stage).has(bone) == (stage.puppet.body(bone).at.x < 0.0))
}

test "bones that bump a flat are saved by steering in time" {
  var stage = stage_with(window(:brick, 80.0, 28.0, 6.0))
  stage.toggle()
  while stage.ticks_pressed.sum() == 0 { stage.tick() }
  stage.wait_seconds(0.2)
  for _ in 0..2 { stage.steer(:down) }
  stage.wait_seconds(4.0)
  expect lost_bones(stage).is_empty()
}

test "bumps that were each steered out of in time don't add up to a snag" {
  var stage = stage_with(window(:brick, 80.0, 28.0, 6.0))
  stage.toggle()
  for _ in 0..3 {
    while not stage.is_against(:right_hand, stage.scenery.flats[0]) { stage.tick() }
    stage.wait_seconds(0.1)
    for _ in 0..2 { stage.steer(:down) }
    stage.wait_seconds(4.0)
    for _ in 0..2 { stage.steer(:up) }
    stage.scenery.flats[0].x = 80.0
  }

  expect stage.news is none
}

test "drawing in too soon snags a bone that's still behind" {
  var stage = stage_with(window(:brick, 80.0, 8.0, 6.0))
  stage.toggle()
  for _ in 0..3 { stage.steer(:up) }
  while stage.scenery.flats[0].x > 20.0 { stage.tick() }
  stage.toggle()
  stage.wait_seconds(2.0)
  expect not lost_bones(stage).is_empty()
}

test "a gravestone trips a walker, and a leap clears it" {
  var walker = stage_with(gravestone(40.0)), leaper = stage_with(gravestone(40.0))
  leaper.steer(:up)
  walker.wait_seconds(3.0)
  leaper.wait_seconds(3.0)
  expect lost_bones(walker) == [:right_shin]
  expect leaper.news is none
}

fn stage_with_hooks(take hooks: List<Hook>) -> Stage {
  Stage.new(Scenery { hooks }, 20.0, length: 200.0)
}

test "a hook steals one bone and carries it off, and the bone beyond can't rejoin" {
  // This hook is already behind the hand when the strings have spread.
  var stage = stage_with_hooks([])
  stage.toggle()
  stage.wait_seconds(2.0)
  stage.scenery.hooks.push(Hook { x: 34.0, y: 16.0 })
  stage.wait_seconds(3.0)
  stage.toggle()
  stage.wait_seconds(2.0)
  expect lost_bones(stage) == [:right_arm] and stage.puppet.body(:right_arm).at.x < 0.0
  expect stage.puppet.skeleton.state(:right_hand) is :dangling
  expect stage.puppet.skeleton.is_gathered()
}

test "a hook takes a bone with nothing to rejoin, even while the strings are drawn in" {
  var stage = stage_with_hooks([Hook { x: 80.0, y: 28.0 }])
  stage.toggle()
  expect stage.puppet.snag(:left_arm)
  stage.toggle()
  expect stage.next_event() == :stolen(:left_hand)
  expect stage.puppet.grip is :drawn_in and lost_bones(stage) == [:left_arm, :left_hand]
}

test "a bobbing hook catches bones where its barb is, and then holds still with its catch" {
  // Without its bob, this hook would pass well above the bones.
  var stage = stage_with_hooks([Hook { x: 80.0, y: 8.0, bob: 12.0 }])
  stage.toggle()
  :stolen(bone) = stage.next_event() else panic("it wasn't the hook")
  for _ in 0..ticks_per_second {
    stage.tick()
    hanging = stage.puppet.body(bone).at.minus(stage.scenery.hooks[0].barb())
    expect hanging.distance(Point { y: extent(bone).y + 1.0 }) < 0.001
  }
}

test "the lowest hook drags its catch along the boards, in sight" {
  var stage = stage_with_hooks([Hook { x: 80.0, y: 38.0 }])
  stage.toggle()
  for _ in 0..3 { stage.steer(:down) }
  expect stage.next_event() == :stolen(:right_shin)
  expect sunken(stage.puppet) == []
}

test "two steps are enough to steer around a hook" {
  var stage = stage_with_hooks([Hook { x: 80.0, y: 20.0 }])
  stage.toggle()
  direction = each(Direction.up, Direction.down)
  for _ in 0..2 { stage.steer(direction) }
  stage.wait_seconds(5.0)
  expect lost_bones(stage).is_empty()
}

test "a rake robs scattered bones at every height" {
  var stage = stage_with_hooks(rake(80.0))
  stage.toggle()
  direction = each(Direction.up, Direction.down)
  for _ in 0..each(0..=3) { stage.steer(direction) }
  stage.wait_seconds(5.0)
  expect 1 <= lost_bones(stage).size <= 2
}

test "a joined skeleton walks through a rake" {
  var stage = stage_with_hooks(rake(80.0))
  stage.wait_seconds(5.0)
  expect lost_bones(stage).is_empty()
}

test "a walker who trips on a gravestone under a rake is told of the crash, and not of a theft" {
  laid = Scenery { flats: [gravestone(80.0)], hooks: rake(76.0) }
  var stage = Stage.new(laid, each(Act.all).speed, length: 200.0)
  expect stage.next_event() == :crashed(:right_shin)
  expect lost_bones(stage) == [:right_shin]
}

test "a hook steals while its last column is on the stage, and not after" {
  (x, is_stolen) = each((-1.4, true), (-1.6, false))
  var stage = stage_with_hooks([Hook { x, y: 10.0 }])
  stage.toggle()
  stage.puppet.body(:left_hand).at = Point { x: -1.0, y: 10.0 }
  stage.pass_hooks()
  expect lost_bones(stage).has(:left_hand) == is_stolen
}

test "a joined bone crashes into a flat while its last column is on the stage, and not after" {
  (x, is_crash) = each((-3.4, true), (-3.6, false))
  var stage = stage_with(window(:brick, x, 8.0, 6.0))
  stage.puppet.body(:left_hand).at.x = -1.0
  stage.crash()
  expect lost_bones(stage).has(:left_hand) == is_crash and (stage.puppet.grip is :wide) == is_crash
}

// The lost bones have left the stage by the time that the ribbons come on.
fn stage_with_ribbons(lost: [Bone]) -> Stage {
  var stage = Stage.new(Scenery { ribbons: lost_property(170.0) }, 20.0, length: 200.0)
  stage.toggle()
  for bone in lost { _ = stage.puppet.snag(bone) }
  stage.toggle()
  stage
}

test "the low ribbon gives back the bone nearest the skull, and what's beyond it rejoins" {
  var stage = stage_with_ribbons([:left_hand, :ribs])
  stage.wait_seconds(7.5)
  expect stage.puppet.skeleton.has(:right_shin)
  stage.wait_seconds(4.0)
  expect lost_bones(stage) == [:left_hand]
}

test "a bone that's won back is announced, and leaves its ribbon" {
  var stage = stage_with_ribbons([:left_hand])
  expect stage.next_event() == :rescued(:left_hand)
  expect stage.scenery.ribbons.all(ribbon => ribbon.bone is none)
}

test "a bone is hung on a ribbon and won back, whether a crash, a flat or a hook took it" {
  (laid, is_scattered, loss) = each(
    (Scenery { flats: [gravestone(80.0)] }, false, Event.crashed(:right_shin)),
    (
      Scenery { flats: [Flat { ..window(:brick, 80.0, 8.0, 6.0), nails: 1 }] },
      true,
      Event.snagged(:right_shin),
    ),
    (Scenery { hooks: [Hook { x: 80.0, y: 24.0 }] }, true, Event.stolen(:right_shin)),
  )

  var stage = Stage.new(Scenery { ..laid, ribbons: lost_property(240.0) }, 20.0, length: 400.0)
  if is_scattered { stage.toggle() }
  expect stage.next_event() == loss
  stage.wait_seconds(5.0)
  stage.toggle()
  expect stage.next_event() == :rescued(:right_shin)
}

test "the skull unties a ribbon from two pixels beside it or three above, and no further" {
  (across, up, is_untied) = each((1.9, 2.9, true), (2.1, 2.9, false), (1.9, 3.1, false))
  var stage = stage_with_ribbons([:ribs])
  beyond = Point { x: extent(:skull).x + across, y: -extent(:skull).y - up }
  stage.scenery.ribbons = [Ribbon { end: stage.puppet.body(:skull).at.plus(beyond), bone: :ribs }]
  stage.pass_ribbons()
  expect lost_bones(stage).is_empty() == is_untied
}

test "a bone that's still in sight isn't hung on a ribbon" {
  var stage = stage_with_ribbons([:left_hand])
  stage.scenery.ribbons = lost_property(106.0)
  stage.wait_seconds(2.5)
  expect stage.scenery.ribbons.map(ribbon => ribbon.bone) == [none, :left_hand, none]
}

test "the high ribbons are out of a walker's reach" {
  var stage = stage_with_ribbons([:left_arm, :left_hand, :right_hand])
  stage.wait_seconds(12.0)
  expect lost_bones(stage) == [:left_hand, :right_hand]
}

test "one hop reaches both high ribbons, and a fourth bone stays lost" {
  var stage = stage_with_ribbons([:right_shin, :right_hand, :left_hand, :right_thigh])
  stage.wait_seconds(7.2)
  stage.steer(:up)
  stage.wait_seconds(4.0)
  expect lost_bones(stage) == [:right_shin]
}

test "a bone that's missed comes round again" {
  var stage = stage_with_ribbons([:left_hand, :right_hand])
  stage.scenery.ribbons.append(lost_property(320.0))
  stage.wait_seconds(10.0)
  expect lost_bones(stage) == [:right_hand]
  stage.wait_seconds(8.0)
  expect stage.puppet.skeleton.is_whole()
}

test "a dangling bone can't untie a ribbon, but the skull can" {
  var stage = stage_with_ribbons([:left_hand])
  stage.wait_seconds(2.0)
  stage.toggle()
  for _ in 0..3 { stage.steer(:down) }
  while stage.scenery.ribbons[0].end.x > 31.0 { stage.tick() }
  expect lost_bones(stage) == [:left_hand]
  stage.wait_seconds(1.0)
  expect lost_bones(stage).is_empty() and stage.puppet.skeleton.state(:left_hand) is :dangling
}

test "the dance waits for a puppet that's in the air" {
  var stage = Stage.new(Scenery {}, 20.0, length: 1.0)
  stage.steer(:up)
  stage.wait_seconds(0.5)
  expect stage.has_rolled_by() and not stage.is_ready_to_dance()
  stage.wait_seconds(1.5)
  expect stage.is_ready_to_dance()
}

fn is_open_at(flat: Flat, y: F64) -> Bool { flat.gap().0 <= y <= flat.gap().1 }

fn Stage.full_hooks(self) -> Int { @scenery.hooks.count(hook => hook.is_full) }

fn is_drawn(laid: Scenery) -> Bool {
  not painted((edit canvas) => paint_scenery(edit canvas, laid)).solid().is_empty()
}

// Expects that whatever took a bone in this tick is on the screen.
fn expect_taken_in_sight(before: Stage, after: Stage) {
  var taken = lost_bones(after).filter(bone => before.state(bone) is not :snagged)
  for number, hook in after.scenery.hooks {
    if not hook.is_full or before.scenery.hooks[number].is_full { continue }
    expect is_drawn(Scenery { hooks: [hook] })
    taken.retain(bone => after.puppet.body(bone).at.x != hook.x)
  }

  for bone in taken {
    // It may be on a ribbon already, so this goes by where it was.
    x = before.puppet.body(bone).at.x
    flat = after.scenery.flats.min_by(flat => (flat.x - x).abs()) else panic("nothing took it")
    expect is_drawn(Scenery { flats: [flat] })
  }
}

// Expects what a player should see of any tick.
fn expect_fair(before: Stage, after: Stage) {
  expect sunken(after.puppet) == []
  expect_taken_in_sight(before, after)
  for bone in Bone.all {
    (was, at) = (before.puppet.body(bone).at, after.puppet.body(bone).at)
    is_snagged = after.state(bone) is :snagged
    if is_snagged != (before.state(bone) is :snagged) { expect after.news?.tick == after.ticks }
    if is_snagged or before.state(bone) is :snagged { continue }

    for number, flat in after.scenery.flats {
      // Either end of the step will do, since a hand that drops on landing can round a corner.
      earlier = before.scenery.flats[number]
      has_crossed = (was.x < earlier.x) != (at.x < flat.x)
      if has_crossed { expect is_open_at(earlier, was.y) or is_open_at(flat, at.y) }

      // A bone that was held back has returned by the time that the flat is 8 pixels off the stage.
      if flat.x + flat.half_width < -8.0 { expect at.x > flat.x }
    }
  }

  // No hook steals while a crash holds the strings wide, and Space does nothing.
  if after.full_hooks() > before.full_hooks() {
    var toggled = copy after
    toggled.toggle()
    expect toggled.puppet.grip != after.puppet.grip
  }

  // A ribbon that's in sight holds a bone that really is lost, and really is there.
  for ribbon in after.scenery.ribbons {
    if ribbon.end.x > 0.0 and ribbon.bone is some(bone) {
      expect after.state(bone) is :snagged
      expect after.puppet.body(bone).at.distance(ribbon.end) < 0.001

      // It would have been won back if a connected bone touched it.
      expect not Bone.all.any(other => {
        after.state(other) is :attached and after.puppet.touches(other, ribbon.end, ribbon_extent)
      })
    }
  }
}

// Presses these keys over and over, for a whole act.
fn fumble_through(take stage: Stage, presses: [Press], ticks_per_key: Int) {
  while not stage.has_rolled_by() {
    if press_due(presses, stage.ticks, ticks_per_key) is some(press) { press.on_stage(edit stage) }
    before = stage
    stage.tick()
    expect_fair(before, stage)
  }
}

test "however it's played, no bone gets through a flat or the boards, and a loss is seen and told" (
  act: Act,
  seed: u64,
  presses: List<Press>,
  pace: u8,
) {
  fumble_through(act.stage(seed), presses, ticks_per_key: Int(pace) % 20 + 1)
}

// A generated list is short, and seldom takes the bar far. These keys come in runs, as if held.
fn flurry(seed: u64) -> List<Press> {
  var rng = random.new(seed), presses = List<Press>()
  while presses.size < 500 {
    match Direction.all.get(rng.below(Direction.all.size + 2)) {
      some(direction) => presses.grow_by(1 + rng.below(6), :steer(direction))
      none => presses.push(:toggle)
    }
  }

  presses
}

test "in a flurry of keys, no bone gets through a flat or the boards, and a loss is seen and told" (
  act: Act,
  seed: u64,
  pace: u8,
) {
  fumble_through(act.stage(seed), flurry(seed), ticks_per_key: Int(pace) % 8 + 1)
}

test "by the left edge, no bone gets through a flat or the boards, and a loss is seen and told" (
  act: Act,
  seed: u64,
) {
  var stage = act.stage(seed)
  stage.toggle()
  stage.steer(:left)
  fumble_through(stage, [], ticks_per_key: 1)
}

test "scattering in a fall, in the last act, doesn't sink the skull into the boards" {
  fumble_through(Act.belfry.stage(14), flurry(14), ticks_per_key: 1)
}

test "tapping Space in the last act doesn't pull a bone through a gravestone" {
  fumble_through(Act.belfry.stage(1025), [:toggle], ticks_per_key: 8)
}

test "a hand that's flung up in a crash isn't pushed out of the far side of the wall" {
  keys = "sdddwd    dsdwwd  dwsa  a".bytes.map(key => match key {
    'a' => Press.steer(:left)
    'd' => :steer(:right)
    'w' => :steer(:up)
    's' => :steer(:down)
    else => :toggle
  })

  fumble_through(Act.crypt.stage(2), keys, ticks_per_key: 2)
}

test "a bone at top speed is stopped by the thinnest flat, in any act" {
  var stage = Stage.new(Scenery { flats: [gravestone(10.0)] }, each(Act.all).speed, length: 200.0)
  stage.toggle()
  stage.puppet.body(:left_shin) = Body {
    at: Point { x: 6.5, y: 37.5 },
    velocity: Point { x: 999.0 },
  }

  expect stage.is_against(:left_shin, stage.scenery.flats[0])
  stage.tick()
  expect stage.is_against(:left_shin, stage.scenery.flats[0])
}
