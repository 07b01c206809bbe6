// The triangle mesh that a sweep returns, and the forms that other programs take it in.
import ./geometry { Vec3 }
import ./triangles { Triangle }

// Normals have their own indexes, as in an OBJ file, so that a crease doesn't split the surface.
pub data Mesh {
  positions: List<Vec3>,
  // Indexes into `positions`, counterclockwise when seen from outside.
  triangles: List<Triangle>,
  // These have a length of 1.
  normals: List<Vec3>,
  // For each triangle, the indexes into `normals` of its three corners.
  triangle_normals: List<Triangle>,
}

// A mesh in the form that a graphics card takes, with one index for a position and its normal.
pub data VertexBuffers { positions: List<Vec3>, normals: List<Vec3>, triangles: List<Triangle> }

// Doubles each position that has more than one normal. Triangles that meet at a crease then have
// different indexes, so use the Mesh itself for anything that needs a closed surface.
pub fn Mesh.to_vertex_buffers(self) -> VertexBuffers {
  var buffers = VertexBuffers { positions: [], normals: [], triangles: copy @triangles }

  // For each position, its vertices so far are chained together, newest first.
  var newest = List<u32?>.filled(@positions.size, none), links = List<Link>()
  for at, edit triangle in buffers.triangles {
    for corner, edit index in triangle {
      (position, normal) = (index, @triangle_normals[at][corner])
      var found = newest[position]
      while found is some(vertex) and links[vertex].normal != normal { found = links[vertex].older }

      index = found else u32(links.size)
      if found is none {
        links.push(Link { normal, older: newest[position] })
        newest[position] = index
        buffers.positions.push(@positions[position])
        buffers.normals.push(@normals[normal])
      }
    }
  }

  buffers
}

data Link { normal: u32, older: u32? }

// Returns the contents of a Wavefront OBJ file, which most 3D programs can open.
pub fn Mesh.to_obj(self) -> Text {
  var text = ""
  for position in @positions { text.add("v {position.x} {position.y} {position.z}\n") }
  for normal in @normals { text.add("vn {normal.x} {normal.y} {normal.z}\n") }
  for at, triangle in @triangles {
    text.add("f")
    for corner, position in triangle {
      // OBJ counts from 1.
      text.add(" {Int(position) + 1}//{Int(@triangle_normals[at][corner]) + 1}")
    }

    text.add("\n")
  }

  text
}
