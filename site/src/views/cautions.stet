import icons { Icon }
import ../rules/calendar
import ../rules/projection { Projection }
import ../rules/season { Season }

pub view Caution(children: view()) {
  <p class="caution warning"><Icon name={icons.triangle_alert}/>children()</p>
}

// A projection always runs until an allowance is gone, which may take longer than the year has
// left.
pub view YearEndCaution(season: Season, projection: Projection) {
  if not calendar.fits_in_year(season, projection.days) {
    <Caution>"At the fleet's pace, some of this catch couldn't be landed by 31 December."</Caution>
  }
}
