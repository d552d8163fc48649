const sample = Fling { target: plane.at(1.0, 2.0), force: 40, spin: 10 }

expect pulled(sample, plane.at(9.0, 9.0)) == sample
expect pulled(sample, plane.at(-31.0, 74.0)) == Fling { ..sample, force: 75, spin: 30 }
expect pulled(sample, plane.at(900.0, -50.0)) == Fling { ..sample, force: 0, spin: -100 }
