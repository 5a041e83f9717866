// Draws overlapping simulation grids of different fineness into one picture of water heights,
// using the finest data available and keeping dry land out of the water's averages. It also reads
// a gauge at any point, and sums up a whole run of frames as hazard maps.

pub module

import ./src/band
import ./src/grid
import ./src/picture
import ./src/record
import ./src/scene
import ./src/span
import ./src/stretches
import ./src/summary
import ./src/viewport

pub type Band = band.Band
pub type BandError = band.BandError
pub type CombineError = summary.CombineError
pub type Grid = grid.Grid
pub type GridError = grid.GridError
pub type Hazard = record.Hazard
pub type Layout = grid.Layout
pub type Mode = scene.Mode
pub type Picture = picture.Picture
pub type Pixel = picture.Pixel
pub type Reading = record.Reading  // A wave's highest or lowest water. A gauge gives a Pixel.
pub type Scene = scene.Scene
pub type Source = scene.Source
pub type Span = span.Span
pub type Stretch = stretches.Stretch
pub type Summary = summary.Summary
pub type Viewport = viewport.Viewport
pub type ViewportError = viewport.ViewportError
pub type Wave = record.Wave
