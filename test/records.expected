1239118537 cycles, 619626 interrupts, 197 faults
Cpu { registers: [0, 62279358, 199, 0, 18763145, 41705568, 41705504, 33, 0, 0, 64, 24288, 0, 4294967264, 0, 880], pc: 912, resume_pc: 720, interrupts_enabled: true }
memory 12426385816502683225
