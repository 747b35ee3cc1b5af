// A sketch, and the tool that's in hand for it.
import ./sketch { Sketch }
import ./stroke { Tool }

pub type Easel { pub readonly sketch: Sketch, pub readonly tool: Tool }
  // The other tools would be no use on a blank ceiling.
  claim if every step in @sketch.tune.melody.steps { step is none } { @tool == :draw }

pub fn Easel.new(sketch: Sketch) -> Easel { Easel { sketch, tool: :draw } }

pub fn Easel.choose(edit self, tool: Tool) {
  claim @sketch == old @sketch
  claim if not @sketch.tune.melody.is_blank() { @tool == tool }

  if not @sketch.tune.melody.is_blank() { @tool = tool }
}

pub fn Easel.revise(edit self, make_change: fn(edit Sketch)) {
  claim if not @sketch.tune.melody.is_blank() { @tool == old @tool }

  make_change(edit @sketch)
  if @sketch.tune.melody.is_blank() { @tool = :draw }
}
