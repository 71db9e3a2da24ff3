// What the operator measures on a sheet, and the tolerances that it's judged by.
import fields
import json { Json }
import ./ink { Density, Ink }
import ./pile { Sheets }

pub type Millimeters = Decimal(2) where 0 <= it <= 20, "Enter from 0 to 20 mm."
pub type Minutes = Int where 1 <= it <= 10_080, "Enter from 1 to 10,080 minutes, which is a week."
pub type WastePercent = Decimal(1) where 0 <= it <= 25, "Enter from 0 to 25 percent."

pub data Tolerances {
  register: Millimeters = 0.10,
  // How far a density may be from its ink's target, either way.
  density: Density = 0.07,
  pull_every: Minutes = 10,
  drying: Minutes = 90,
  drying_after_smear: Minutes = 30,
  // Each pass is expected to spoil this many sheets in setting up, and then a share of the rest.
  make_ready: Sheets = 60,
  running_waste: WastePercent = 1.0,
}

// Every job starts with these, and saved journals are replayed from them, so they mustn't change.
pub const usual_tolerances = Tolerances {}

pub table Defect | label: Str {
  hickeys        | "Hickeys"
  scumming       | "Scumming"
  slur           | "Slur"
  set_off        | "Set-off"
  creasing       | "Creasing"
}

pub data InkReading { ink: Ink, density: Density }

// A sheet that's pulled from the delivery. `register` is how far it's out at the worst mark.
pub data Sample { register: Millimeters, inks: List<InkReading>, defect: Defect? = none }

pub Tolerances is fields.Fields
pub Tolerances is Json
pub Defect is Json
pub InkReading is Json
pub Sample is Json

pub fn on_target(inks: [Ink]) -> List<InkReading> {
  inks.map(ink => InkReading { ink, density: ink.target })
}

// In hundredths, and negative if the ink is too light.
pub fn InkReading.deviation(self) -> Int { @density.units - @ink.target.units }

pub fn Tolerances.accepts_register(self, register: Millimeters) -> Bool { register <= @register }

pub fn Tolerances.accepts_ink(self, reading: InkReading) -> Bool {
  reading.deviation().abs() <= @density.units
}

pub fn Tolerances.accepts_inks(self, readings: [InkReading]) -> Bool {
  readings.all(reading => @accepts_ink(reading))
}

pub fn Tolerances.accepts(self, sample: Sample) -> Bool {
  spec is_on_color = every reading in sample.inks {
    reading.ink.target - @density <= reading.density <= reading.ink.target + @density
  }

  claim result == (sample.register <= @register and is_on_color and sample.defect is none)

  @accepts_register(sample.register) and @accepts_inks(sample.inks) and sample.defect is none
}

test "a reading at the edge of its tolerance passes, and one just beyond it fails" {
  tolerances = Tolerances {}
  densities: List<Density> = [1.32, 1.33, 1.47, 1.48]
  verdicts = densities.map(density => tolerances.accepts_ink(InkReading { ink: :cyan, density }))
  expect verdicts == [false, true, true, false]

  sample = Sample { register: 0.10, inks: on_target([:black, :cyan]) }
  expect tolerances.accepts(sample)
  expect not tolerances.accepts(Sample { ..sample, register: 0.11 })
  expect not tolerances.accepts(Sample { ..sample, defect: :hickeys })
}
