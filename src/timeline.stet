// The disc's clock. Sound is timed in samples, and pictures in sectors, with one frame for each.
must not panic

pub const sample_rate = 22_050
pub const sectors_per_second = 50
pub const samples_per_sector = sample_rate / sectors_per_second
pub const sector_time = 1s / sectors_per_second

// A disc holds 80 minutes.
pub const max_sectors = 80 * 60 * sectors_per_second

pub type SectorNumber = Int where 0 <= it < max_sectors
pub type SectorCount = Int where 1 <= it <= max_sectors

// Returns the time at which a sector starts, as minutes, seconds and hundredths.
pub fn time_text(sector: Size) -> Text {
  seconds = sector / sectors_per_second
  hundredths = sector % sectors_per_second * 100 / sectors_per_second
  "{seconds / 60}:{(seconds % 60).zero_pad(2)}.{hundredths.zero_pad(2)}"
}

test time_text {
  0    => "0:00.00"
  49   => "0:00.98"
  3051 => "1:01.02"
}
