// What the inspection list ranks, and which ground it judges each site by.
import ./command_line { Options }
import ./frame { Side }
import ./reach { Reach }

pub type SiteKind =
  | blocks(side: Side)   // squares of hillside
  | paths                // by the ground underneath
  | paths_within(Reach)  // by the ground within reach

// Fails if the reach is too long for these cells.
pub fn SiteKind.of(options: Options, cell_width: F64) -> SiteKind {
  if options.paths is none { return :blocks(options.block) }
  if options.reach is some(metres) { :paths_within(Reach(metres, cell_width)) } else { :paths }
}

pub fn SiteKind.reach_metres(self) -> F64? {
  if self is :paths_within(within) { within.metres } else { none }
}
