// The cake on the plate, and the weight of what's gone from it.
import json { Json }
import ./knife { Knife }
import ./piece { Grams, Piece, baked_grams, divide, weigh, weight, whole_cake }
import ./plane { Motion, Point, Segment, distance }
import ./polygon

// Pieces that are stuck together, and move as one. Only the knife parts them.
pub data Chunk { pieces: List<Piece> }
pub Chunk is Json

pub fn Chunk.hull(self) -> List<Point> { polygon.hull(@pieces.flat_map(it => it.outline())) }

pub fn Chunk.moved(self, motion: Motion) -> Chunk {
  claim weight(result.pieces) == weight(@pieces)
  claim is_carried(self, result, motion)

  Chunk { pieces: @pieces.map(it => it.moved(motion)) }
}

// Whether a chunk has the same pieces as before, each of the same shape and weight, and all of them
// carried by the one motion.
pub spec fn is_carried(before: Chunk, after: Chunk, motion: Motion) -> Bool {
  after.pieces.size == before.pieces.size and every i, part in before.pieces {
    identical(after.pieces[i], Piece { ..part, place: part.place.then(motion) })
  }
}

// Whether the chunk with this index has been carried, and all the others lie where they did.
pub spec fn is_pushed(before: Cake, after: Cake, index: Int, motion: Motion) -> Bool {
  after.chunks.size == before.chunks.size and every i, chunk in before.chunks {
    if i == index {
      is_carried(chunk, after.chunks[i], motion)
    } else {
      identical(after.chunks[i], chunk)
    }
  }
}

// Whether nothing differs but where the pieces lie.
pub spec fn is_rearranged(before: Cake, after: Cake) -> Bool {
  after.eaten == before.eaten
    and after.chunks.size == before.chunks.size
    and every i, chunk in before.chunks {
      after.chunks[i].pieces.size == chunk.pieces.size and every j, part in chunk.pieces {
        after.chunks[i].pieces[j].shape == part.shape
          and after.chunks[i].pieces[j].grams == part.grams
      }
    }
}

pub spec fn pieces_of(chunks: [Chunk]) -> [Piece] { chunks.flat_map(chunk => chunk.pieces) }

pub spec fn weight_of(chunks: [Chunk]) -> Int { chunks.sum(chunk => weight(chunk.pieces)) }

pub type Cake { pub readonly chunks: List<Chunk>, pub readonly eaten: Grams }
  // Every gram that was baked is either on the plate or eaten.
  claim weight_of(@chunks) + @eaten == baked_grams

pub Cake is Json

pub fn Cake.new() -> Cake {
  claim result.eaten == 0 and weight_of(result.chunks) == 2000

  Cake { chunks: [Chunk { pieces: [whole_cake()] }], eaten: 0 }
}

pub fn Cake.pieces(self) -> List<Piece> {
  claim identical(result, pieces_of(@chunks))
  claim weight(result) + @eaten == baked_grams

  var all = List<Piece>()
  for i, chunk in @chunks {
    invariant identical(all, pieces_of(@chunks[..i])) and weight(all) == weight_of(@chunks[..i])

    all.extend(chunk.pieces)
  }

  all
}

pub fn Cake.center(self) -> Point { polygon.center(Chunk { pieces: @pieces() }.hull()) }

// Weighs the pieces that are on the plate.
pub fn Cake.remaining(self) -> Int {
  claim result + @eaten == baked_grams

  weigh(@pieces())
}

// What the knife would take out, and the cake that it would leave.
pub data Cut { portion: List<Piece>, rest: Cake }

pub fn Cake.cut(self, knife: Knife) -> Cut {
  claim result.rest.eaten == @eaten + weight(result.portion)

  (left_blade, right_blade) = knife.blades()
  var kept = List<Chunk>(), portion = List<Piece>()
  for i, chunk in @chunks {
    invariant weight_of(kept) + weight(portion) == weight_of(@chunks[..i])

    left = divide(chunk.pieces, left_blade)
    right = divide(left.back, right_blade)
    portion.extend(right.back)
    keep(left.front, edit kept, edit portion)
    keep(right.front, edit kept, edit portion)
  }

  Cut { rest: Cake { chunks: kept, eaten: @eaten + weigh(portion) }, portion }
}

// Keeps one side of a cut as a chunk. Its crumbs are eaten with the portion.
fn keep(side: [Piece], edit kept: List<Chunk>, edit portion: List<Piece>) {
  claim weight_of(kept) + weight(portion) == old (weight_of(kept) + weight(portion)) + weight(side)

  var solid = List<Piece>()
  for i, part in side {
    invariant weight(solid) + weight(portion) == old weight(portion) + weight(side[..i])

    if part.is_crumb() { portion.push(part) } else { solid.push(part) }
  }

  if not solid.is_empty() { kept.push(Chunk { pieces: solid }) }
}

pub fn Cake.move(edit self, index: Int, motion: Motion) {
  require 0 <= index < @chunks.size

  claim @eaten == old @eaten
  claim is_pushed(old self, self, index, motion)

  @chunks[index] = @chunks[index].moved(motion)
}

// Whether the two have the same pieces in the same chunks, wherever those lie.
pub fn Cake.has_pieces_of(self, other: Cake) -> Bool {
  claim result == is_rearranged(self, other)

  if @eaten != other.eaten or @chunks.size != other.chunks.size { return false }
  for i, chunk in @chunks {
    others = other.chunks[i].pieces
    if chunk.pieces.size != others.size { return false }
    for j, part in chunk.pieces {
      if part.shape != others[j].shape or part.grams != others[j].grams { return false }
    }
  }

  true
}

// Whether every corner lies where it does in the other cake, but for rounding.
pub fn Cake.lies_as(self, other: Cake) -> Bool {
  (corners, others) = (@corners(), other.corners())
  corners.size == others.size and every i, at in corners { distance(at, others[i]) < 0.001 }
}

fn Cake.corners(self) -> List<Point> { @pieces().flat_map(it => it.outline()) }

// A year in the tin sticks all of the pieces together, just as they lie.
pub fn Cake.matured(self) -> Cake {
  claim identical(pieces_of(result.chunks), pieces_of(@chunks))
  claim result.eaten == @eaten and result.chunks.size == 1

  Cake { chunks: [Chunk { pieces: @pieces() }], eaten: @eaten }
}

// The chunk whose top or side shows at a point, if its base is `drop` from its top on the screen.
// A top hides any side, and a side hides those that are behind it.
pub fn Cake.chunk_seen_at(self, at: Point, drop: Point) -> Int? {
  sight = Segment { from: at, to: at - drop }
  var hits = List<(Int, F64)>()
  for index, chunk in @chunks {
    for part in chunk.pieces {
      inside = polygon.part_inside(part.outline(), sight) else continue
      hits.push((index, distance(at, inside.from)))
    }
  }

  (try hits.min_by(hit => hit.1)).0
}

// The chunk that's under a point, or else the nearest one within reach of it.
pub fn Cake.chunk_near(self, at: Point, reach: F64) -> Int? {
  distances = @chunks.map(chunk => polygon.distance_to(chunk.hull(), at))
  nearest = try distances.min()
  if nearest <= reach { distances.find(nearest) } else { none }
}
