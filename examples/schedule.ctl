# One cycle of a PI controller for blade pitch, whose gain is scheduled by a curve.
word 16
accumulator 32

let rated_speed = 1.267  # rad/s
let period = 0.01        # s
let kp = 104.6           # degrees for each rad/s
let ki = 44.8

# The gain at each blade angle, in degrees.
curve gain = (0, 1), (2, 0.76), (5, 0.56), (10, 0.39), (20, 0.24), (45, 0.12), (90, 0.065)

input speed in [0.7, 1.6]             # rad/s
input blade in [0, 90]                # degrees
input integral in [0, 90] bits 32     # degrees, from the last cycle

let excess = (speed - rated_speed) * gain(blade)

output next_integral = clamp(integral + ki * period * excess, 0, 90) within 0.0005 feeds integral
output pitch = clamp(kp * excess + next_integral, 0, 90) within 0.05
