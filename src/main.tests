// The tests of the whole program are in scenes/, with a file for each subject. They run several
// wrappers, and their plugins, as processes on one simulated machine.
import server/scenarios
import ./scenes/programs

// Plays `scene` on a new machine, whose working folder is /here and has `text` in a.txt.
pub fn with_file(text: Str, scene: fn()) {
  scenarios.run(
    main,
    autostart: false,
    files: [("a.txt", text.bytes)],
    other_programs: name => if name == "/proc/self/exe" {
      main()
    } else {
      programs.run_program(name)
    },
    scene,
  )
}
