// One run across the stage: what happens when the puppet and the scenery meet.
import ./geometry { Point, stage_width }
import ./pose { extent }
import ./puppet { Body, Direction, Puppet, above_boards, tick_seconds, ticks_per_second }
import ./scenery { Flat, Hook, Scenery, hook_extent, ribbon_extent }
import ./skeleton { Bone, Skeleton, State, bone_count, is_connected, way_to_skull }

// A bone that overlaps the edge of a gap by this much still slips in.
const slack = 2.5

// A joined bone may graze a flat by this much without crashing.
const graze = 1.0

// A bone that's pressed against a flat for this long snags on it, or is dragged through.
const ticks_to_snag = 18
const drag_per_tick = 2.5

// After a crash, the Space that came a moment too late mustn't draw the strings straight back in.
const ticks_stunned = ticks_per_second / 2

// A bone this far beyond an edge of the stage is out of sight.
const wing_depth = 4.0

pub type Event = crashed(Bone) | snagged(Bone) | stolen(Bone) | rescued(Bone)

pub data News { event: Event, tick: Int }

pub data Stage {
  puppet: Puppet,
  scenery: Scenery,
  // In pixels a second.
  speed: F64,
  // How far the scenery has to roll before the last of it has gone by.
  length: F64,
  rolled: F64 = 0.0,
  ticks: Int = 0,
  stunned_until: Int = 0,
  ticks_pressed: [Int; bone_count] = [0; bone_count],
  news: News? = none,
}

pub fn Stage.new(take rolling: Scenery, speed: F64, length: F64) -> Stage {
  Stage { puppet: Puppet.new(), scenery: rolling, speed, length }
}

pub fn Stage.state(self, bone: Bone) -> State { @puppet.skeleton.state(bone) }

pub fn Stage.has_rolled_by(self) -> Bool { @rolled >= @length }

pub fn Stage.is_ready_to_dance(self) -> Bool {
  @has_rolled_by()
    and @puppet.grip is :drawn_in
    and @puppet.is_standing()
    and @puppet.skeleton.is_gathered()
}

fn Stage.is_stunned(self) -> Bool { @ticks < @stunned_until }

pub fn Stage.toggle(edit self) {
  if not @is_stunned() { @puppet.toggle() }
}

pub fn Stage.steer(edit self, direction: Direction) { @puppet.steer(direction) }

// Moves the puppet on by one tick, and leaves the scenery in the wings.
pub fn Stage.rehearse(edit self) {
  @puppet.swing()
  @puppet.snap_joint()
}

pub fn Stage.tick(edit self) {
  // A snagged bone comes back only by a ribbon, and then still has to rejoin.
  claim every bone: Bone {
    if (old self).state(bone) is :snagged and @state(bone) is not :snagged {
      @state(bone) is :dangling and was_untied(bone, old self, self)
    }
  }

  // No ribbon that a connected bone touches keeps its bone, whatever lost that bone.
  claim every at, ribbon in old @scenery.ribbons {
    if ribbon.bone is some(tied) and is_in_reach(@puppet, @scenery.ribbons[at].end) {
      @state(tied) is not :snagged
    }
  }

  // A hook takes only a bone that was already dangling when the player last saw it.
  claim every steal returned caught {
    if caught is some(bone) { (old self).state(bone) is :dangling }
  }

  // Only a crash parts a joint.
  claim if (old @puppet.grip) is :wide or (old @scenery.flats).is_empty() {
    @puppet.grip == old @puppet.grip
  }

  claim every bone: Bone {
    if (old self).state(bone) is :attached and @state(bone) is not :attached {
      @puppet.grip is :wide and @stunned_until == @ticks + ticks_stunned
    }
  }

  // A bone rejoins only a neighbor that was connected already.
  claim every bone: Bone {
    if (old self).state(bone) is not :attached and @state(bone) is :attached {
      is_connected(old @puppet.skeleton, way_to_skull(bone)[1])
    }
  }

  @ticks += 1
  @roll()
  before_swing = @puppet.bodies
  @puppet.swing()
  @crash()
  @pass_flats(before_swing)
  @puppet.snap_joint()
  @pass_hooks()
  @pass_ribbons()
  @hang_lost_bones()
}

// The bone was on a ribbon, which a connected bone now touches.
pub spec fn was_untied(bone: Bone, before: Stage, after: Stage) -> Bool {
  any at, ribbon in before.scenery.ribbons {
    ribbon.bone == bone
      and at < after.scenery.ribbons.size
      and is_in_reach(after.puppet, after.scenery.ribbons[at].end)
  }
}

spec fn is_in_reach(reacher: Puppet, end: Point) -> Bool {
  opaque
  any bone: Bone {
    reacher.skeleton.state(bone) is :attached and reacher.touches(bone, end, ribbon_extent)
  }
}

// Nothing has changed, except that dangling bones may have been snagged.
spec fn only_snags(before: Skeleton, after: Skeleton) -> Bool {
  every bone: Bone {
    after.state(bone) == before.state(bone)
      or (before.state(bone) is :dangling and after.state(bone) is :snagged)
  }
}

fn Stage.report(edit self, event: Event) { @news = News { event, tick: @ticks } }

// The scenery carries off whatever is snagged on it.
fn Stage.roll(edit self) {
  claim @puppet.skeleton == old @puppet.skeleton
  claim @scenery.ribbons.size == old @scenery.ribbons.size
  claim every at, ribbon in @scenery.ribbons { ribbon.bone == (old @scenery.ribbons)[at].bone }

  distance = @speed * tick_seconds
  @rolled += distance
  @scenery.roll(distance)
  for bone in Bone.all {
    if @puppet.skeleton.state(bone) is :snagged { @puppet.body(bone).at.x -= distance }
  }
}

// A joined skeleton that runs into a flat flies apart, and leaves behind the bone that hit.
fn Stage.crash(edit self) {
  claim if (old @puppet.grip) is :drawn_in and (old self).is_striking_flat() {
    @puppet.grip is :wide and @stunned_until == @ticks + ticks_stunned
  } else {
    identical(self, old self)
  }

  // It costs one bone at most, and none that was clear of the flats.
  claim every bone: Bone {
    if @state(bone) is :snagged and (old self).state(bone) is not :snagged {
      (old self).is_in_flat(bone) and @news is some(news) and news.event == :crashed(bone)
    }
  }

  // The flat that takes it hasn't left the stage.
  claim every bone: Bone {
    if @state(bone) is :snagged and (old self).state(bone) is not :snagged {
      any flat in @scenery.flats {
        not flat.has_left_stage() and strikes(old @puppet, bone, flat)
      }
    }
  }

  if @puppet.grip is :wide { return }
  struck = Bone.all.last_where(bone => @puppet.skeleton.has(bone) and @is_in_flat(bone))
  bone = struck else return
  @puppet.spread()
  _ = @puppet.snag(bone)
  @stunned_until = @ticks + ticks_stunned
  @report(:crashed(bone))
}

spec fn Stage.is_striking_flat(self) -> Bool {
  any bone: Bone { @state(bone) is :attached and @is_in_flat(bone) }
}

fn Stage.is_in_flat(self, bone: Bone) -> Bool {
  @scenery.flats.any(flat => not flat.has_left_stage() and strikes(@puppet, bone, flat))
}

fn strikes(held: Puppet, bone: Bone, flat: Flat) -> Bool {
  core = extent(bone).minus(Point { x: graze, y: graze })
  flat.way_out(held.body(bone).at, core) is not none
}

fn Stage.pass_flats(edit self, before_swing: [Body; bone_count]) {
  claim only_snags(old @puppet.skeleton, @puppet.skeleton)

  for bone in Bone.all { @press_on_flats(bone, from_x: before_swing[Int(bone)].at.x) }
}

// Keeps a bone that hangs on its own string out of the flats.
fn Stage.press_on_flats(edit self, bone: Bone, from_x: F64) {
  claim only_snags(old @puppet.skeleton, @puppet.skeleton)

  // Only this bone can snag, and not before its time is up.
  claim every other: Bone {
    if @state(other) != (old self).state(other) {
      other == bone and (old @ticks_pressed)[Int(bone)] + 1 >= ticks_to_snag
    }
  }

  // A flat spends a nail on each bone that it snags, and none once it has left the stage.
  claim @scenery.flats.size == old @scenery.flats.size
  claim if @state(bone) != (old self).state(bone) {
    any at, flat in old @scenery.flats {
      not flat.has_left_stage() and @scenery.flats[at].nails < flat.nails
    }
  }

  // Only an unbroken press counts, so the count goes back to 0 unless a flat holds the bone again.
  pressed = @ticks_pressed[Int(bone)] + 1
  @ticks_pressed[Int(bone)] = 0
  if not @is_loose(bone) { return }

  for at in 0..@scenery.flats.size {
    match contact(@scenery.flats[at], bone, @puppet.body(bone).at, from_x) {
      :clear => {}
      :slips_in(down) => @puppet.body(bone).slide(down)
      :held_back(way_out) => {
        @puppet.body(bone).push_back(way_out.x)
        @ticks_pressed[Int(bone)] = pressed
        if pressed >= ticks_to_snag { @snag_or_drag(bone, flat_at: at, down: way_out.y) }
      }
    }
  }
}

// Returns whether the bone hangs on its own string.
fn Stage.is_loose(self, bone: Bone) -> Bool {
  @state(bone) is :dangling or (bone is :skull and @puppet.grip is :wide)
}

// What a flat does with a loose bone. `down` is how far below the bone the gap is, so it's negative
// if the gap is above.
type Contact = clear | slips_in(down: F64) | held_back(way_out: Point)

fn contact(flat: Flat, bone: Bone, center: Point, from_x: F64) -> Contact {
  way_out = flat.way_out(center, extent(bone), from_x) else return :clear
  is_behind = way_out.x < 0.0
  is_near_gap = way_out.y.abs() <= max(slack, way_out.x.abs())

  // Out of sight, a flat holds nothing back. A bone behind it still returns only by the gap.
  if flat.has_left_stage() {
    return if is_behind { :slips_in(way_out.y) } else { :clear }
  }

  if is_near_gap { :slips_in(way_out.y) } else { :held_back(way_out) }
}

// Snags a bone whose time is up. If it's the skull, or the flat has no nail left, it's dragged
// towards the gap instead.
fn Stage.snag_or_drag(edit self, bone: Bone, flat_at: Int, down: F64) {
  if @scenery.flats[flat_at].nails > 0 and @puppet.snag(bone) {
    @scenery.flats[flat_at].nails -= 1
    @report(:snagged(bone))
  } else {
    @puppet.body(bone).drag(down.clamp(-drag_per_tick, drag_per_tick))
  }
}

fn Stage.pass_hooks(edit self) {
  claim only_snags(old @puppet.skeleton, @puppet.skeleton)

  // A crash may part the bones among hooks, before the player can draw them in again.
  if @is_stunned() { return }

  for at in 0..@scenery.hooks.size {
    if steal(edit @scenery.hooks[at], edit @puppet) is some(bone) { @report(:stolen(bone)) }
  }
}

// Lets the hook take a dangling bone that it touches, and returns that bone.
fn steal(edit hook: Hook, edit from: Puppet) -> Bone? {
  // A hook never takes a joined bone, nor a second one.
  claim every bone: Bone { from.skeleton.has(bone) == (old from).skeleton.has(bone) }
  claim every bone: Bone {
    from.skeleton.state(bone)
      == if result == bone { :snagged } else { (old from).skeleton.state(bone) }
  }

  claim if result is not none { hook.is_full and not (old hook).is_full }

  // A hook that has left the stage steals nothing.
  claim if result is not none { not (old hook).has_left_stage() }

  // Until then, an empty hook steals just when it touches a dangling bone, and takes such a bone.
  claim if result is some(bone) { is_exposed(old from, bone, old hook) }
  claim if result is none and not (old hook).is_full and not (old hook).has_left_stage() {
    every bone: Bone { not is_exposed(old from, bone, old hook) }
  }

  if hook.is_full or hook.has_left_stage() { return none }
  barb = hook.barb()
  bone = try Bone.all.last_where(bone => {
    from.skeleton.state(bone) is :dangling and from.touches(bone, barb, hook_extent)
  })

  _ = from.snag(bone)
  from.body(bone) = Body { at: above_boards(bone, barb.plus(Point { y: extent(bone).y + 1.0 })) }
  hook = Hook { x: barb.x, y: barb.y, is_full: true }
  bone
}

spec fn is_exposed(held: Puppet, bone: Bone, hook: Hook) -> Bool {
  held.skeleton.state(bone) is :dangling and held.touches(bone, hook.barb(), hook_extent)
}

// As a ribbon is about to roll on, it gets the lost bone that's nearest to the skull.
fn Stage.hang_lost_bones(edit self) {
  claim @puppet.skeleton == old @puppet.skeleton
  claim @scenery.ribbons.size == old @scenery.ribbons.size
  claim every at, ribbon in old @scenery.ribbons {
    is_in_reach(old @puppet, ribbon.end) == is_in_reach(@puppet, @scenery.ribbons[at].end)
  }

  for edit ribbon in @scenery.ribbons {
    is_next_on = wing_depth < ribbon.end.x - F64(stage_width) < 2.0 * wing_depth
    if not is_next_on or ribbon.bone is not none { continue }
    ribbon.bone = Bone.all.first_where(bone => {
      @puppet.skeleton.state(bone) is :snagged and @puppet.body(bone).at.x < -wing_depth
    })

    if ribbon.bone is some(bone) { @puppet.body(bone) = Body { at: ribbon.end } }
  }
}

// It takes a connected bone to untie a ribbon.
fn Stage.pass_ribbons(edit self) {
  claim every bone: Bone {
    before = (old self).state(bone)
    @state(bone) == before
      or (before is :snagged and @state(bone) is :dangling and was_untied(bone, old self, self))
  }

  claim @scenery.ribbons.size == old @scenery.ribbons.size
  claim every at, ribbon in old @scenery.ribbons {
    is_in_reach(old @puppet, ribbon.end) == is_in_reach(@puppet, @scenery.ribbons[at].end)
  }

  // No ribbon that's touched keeps its bone.
  claim every ribbon in old @scenery.ribbons {
    if ribbon.bone is some(tied) and is_in_reach(old @puppet, ribbon.end) {
      @state(tied) is not :snagged
    }
  }

  for at in 0..@scenery.ribbons.size {
    edit ribbon = @scenery.ribbons[at]
    tied = ribbon.bone else continue
    is_reached = Bone.all.any(bone => {
      @puppet.skeleton.has(bone) and @puppet.touches(bone, ribbon.end, ribbon_extent)
    })

    if not is_reached { continue }
    @puppet.free(tied)
    ribbon.bone = none
    @report(:rescued(tied))
  }
}
