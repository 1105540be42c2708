import time { Date }

// Someone who is in training, or once was. `number` is the order in which trainees were let in.
// One who has left or become a senior isn't active, and keeps their row in case they come back.
pub data Trainee { started: Date, number: Int, is_active: Bool = true }
