// Predicts the offspring of a plant cross, and how many seeds a trial needs.

// A panic would end the planning program.
must only panic explicitly

import ./src/progeny
