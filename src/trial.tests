// Freireich's remission trial of 1963, for which the textbooks print every figure.
import ./records { Hours }
import ./survival { Observation }

pub fn sample_of(failed: [Int], survived: [Int]) -> List<Observation> {
  failed.map(hours => Observation { from: 0, hours: Hours(hours), has_failed: true })
    + survived.map(hours => Observation { from: 0, hours: Hours(hours), has_failed: false })
}

pub fn treated() -> List<Observation> {
  sample_of([6, 6, 6, 7, 10, 13, 16, 22, 23], [6, 9, 10, 11, 17, 19, 20, 25, 32, 32, 34, 35])
}

pub fn untreated() -> List<Observation> {
  sample_of([1, 1, 2, 2, 3, 4, 4, 5, 5, 8, 8, 8, 8, 11, 11, 12, 12, 15, 17, 22, 23], [])
}
