// Frames, end to end. A new frame takes the place of one that has been freed.
import ./frame { Intact }

pub type FrameId = u32

pub type Pool {
  pub readonly frames: List<Intact> = [],
  in_use: List<Bool> = [],
  vacancies: List<FrameId> = [],
}
  claim @in_use.size == @frames.size
  claim every id in @vacancies { id < @in_use.size and not @in_use[id] }
  // No place is given out twice.
  claim every later in 0..@vacancies.size {
    every earlier in 0..later { @vacancies[earlier] != @vacancies[later] }
  }

// Whether a frame has been added with this id, and not freed since.
pub spec fn Pool.is_live(self, id: Int) -> Bool { 0 <= id < @in_use.size and @in_use[id] }

pub fn Pool.new() -> Pool { Pool {} }

pub inline fn Pool.add(edit self, take frame: Intact) -> FrameId {
  claim every stored in @frames { stored == frame or (old @frames).has(stored) }
  claim not (old self).is_live(result), @is_live(result), @frames[result] == frame
  claim every id: Int { id == result or @is_live(id) == (old self).is_live(id) }
  claim every id: Int {
    if (old self).is_live(id) { @frames[id] == (old @frames)[id] }
  }

  if @vacancies.pop() is some(id) {
    @frames[id] = frame
    @in_use[id] = true
    return id
  }

  @frames.push(frame)
  @in_use.push(true)
  FrameId(@frames.size - 1)
}

pub fn Pool.free(edit self, id: FrameId) {
  require @in_use[id]
  claim every other: Int {
    @is_live(other) == ((old self).is_live(other) and other != id)
  }

  claim @frames == old @frames

  @in_use[id] = false
  @vacancies.push(id)
}

pub inline fn Pool.frame(self, id: FrameId) -> read Intact { @frames[id] }
