test "a motion has its new rate from the very moment of a step" {
  motion = Motion.through(Fraction(0), Fraction(0), Fraction(4), [
    Step { trigger: :at_value(Fraction(2)), rate: Fraction(9) },
    Step { trigger: :after_wait(Fraction(0)), rate: Fraction(-1) },
  ])

  expect motion.find_line(Fraction(499, 1000)).rate == Fraction(4)
  expect motion.find_line(Fraction(1, 2)).rate == Fraction(-1)
  expect motion.find_line(Fraction(3)).value_at(Fraction(3)) == Fraction(-1, 2)
  expect motion.find_step_after(Fraction(0)) == Fraction(1, 2)
  expect motion.find_step_after(Fraction(1, 2)) is none
    and motion.find_steps_left(Fraction(1, 2)).is_empty()
}

test "a motion with no plan has no steps" {
  motion = Motion.through(Fraction(1), Fraction(0), Fraction(4), [])
  expect motion.find_line(Fraction(3)).value_at(Fraction(3)) == Fraction(8)
  expect motion.find_step_after(Fraction(1)) is none
    and motion.find_steps_left(Fraction(1)).is_empty()
}
