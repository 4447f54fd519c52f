// Says, for the claims, which sentences a fix may be made from. Nothing here is built.

import ./reports { Satellites }

// Whether each figure is the worst that any of the reports gave. It's none if there are no reports.
pub spec fn is_worst_of(worst: Satellites?, reports: [Satellites]) -> Bool {
  figures = worst else return reports.size == 0
  hides_nothing = every report in reports {
    report.pdop <= figures.pdop
      and report.hdop <= figures.hdop
      and report.vdop <= figures.vdop
      and (report.is_3d or not figures.is_3d)
  }

  hides_nothing
    and (any report in reports { report.pdop == figures.pdop })
    and (any report in reports { report.hdop == figures.hdop })
    and (any report in reports { report.vdop == figures.vdop })
    and (any report in reports { report.is_3d == figures.is_3d })
}
