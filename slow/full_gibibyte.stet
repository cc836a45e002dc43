// Fills 1 GiB with the largest claims, which takes too long for the gate. Run it in an empty
// folder, with PROGRAM, PORT and URL set as for the scripts in test/.
import ../test/full_memory { Run }

fn main() { Run.gibibyte.fill() }
