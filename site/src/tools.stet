// The tools in the dock.
import ./rules/cliff { Tile }

pub table Tool | label: Str | lays: Tile? | hint: Str {
  watch        | "Watch"    | none        | "Pick a bird to follow its life and its family. Drag to look around when zoomed in."
  rock         | "Rock"     | :rock       | "Drag to stack rock. Any flat top becomes a perch."
  ledge        | "Ledge"    | :ledge      | "Drag along the rock to cut a ledge: short for kittiwakes, long for guillemots."
  crack        | "Crack"    | :crack      | "Drag up the rock to open a way in from the sea, or across it for a hollow."
  turf         | "Turf"     | :turf       | "Drag over the top to lay soil for puffins."
  chisel       | "Chisel"   | :air        | "Drag to take tiles away. Whatever is undercut falls into the sea."
}
