# One cycle of a gain-scheduled PI controller for blade pitch, and the generator's torque.
word 16
accumulator 32

let rated_speed = 1.267  # rad/s
let period = 0.01        # s
let kp = 104.6           # degrees for each rad/s
let ki = 44.8

input speed in [0.7, 1.6]             # rad/s
input blade in [0, 90]                # degrees
input integral in [0, 90] bits 32     # degrees, from the last cycle

let excess = speed - rated_speed
let gain = 1 / (1 + blade / 6.3)

output next_integral = clamp(integral + ki * period * excess * gain, 0, 90) within 0.0005 feeds integral
output pitch = clamp(kp * excess * gain + next_integral, 0, 90) within 0.1
output torque = min(2330 * speed^2, 5296 / speed) within 1  # kN m
