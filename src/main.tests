// The simulated machine on which the tests in commands/ run the real main.
import server/scenarios { wait }

const mount_table: (Str, [u8]) = ("/proc/self/mountinfo", "1 1 0:1 / / rw - ext4 /dev/vda rw\n")

// Runs a scene on a machine that has these files, on a drive whose listings can be reused. They've
// been still for a minute by then, and the time is 2027-03-01T09:01:00Z.
pub fn with_files(files: [(Str, [u8])], scene: fn()) {
  scenarios.run(main, autostart: false, files: files + [mount_table], () => {
    wait(1m)
    scene()
  })
}
