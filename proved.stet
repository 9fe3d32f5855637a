// Stet looks for a file of this name, and proves the modules that it imports. So it lists the laws
// that no other module imports. Every other claim stands with the code that it's about.
import ./reading_laws
