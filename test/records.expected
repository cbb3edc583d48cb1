1239118537 cycles, 619626 interrupts, 197 faults
Cpu { registers: [0, 62279358, 199, 0, 18763145, 41705568, 41705504, 33, 0, 0, 64, 24288, 0, 4294967264, 0, 880], pc: 912, resume_pc: 720, interrupts_enabled: true, fault: FaultState { handler: 0, pc: 0, cause: 0, address: 0, interrupts_were_enabled: false, is_handling: false }, is_asleep: false }
memory 12426385816502683225
