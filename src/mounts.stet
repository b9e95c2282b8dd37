// Works out from Linux's table of mounts how far each one's folder times can be trusted.
import io
import ./reuse { Timekeeper }

// A mount's id is the better key, since each Btrfs subvolume has a device number that the table
// doesn't list. But a kernel before 5.8 doesn't give a folder's mount.
pub type MountKey = id(Int) | device(Int)

pub type MountTable { timekeepers: Map<MountKey, Timekeeper> = Map() }
pub locked port Mounts = MountTable { get, put_all }

pub fn MountTable.new() -> MountTable { MountTable {} }

fn MountTable.get(self, mount: MountKey) -> Timekeeper? { @timekeepers.get(mount) }

fn MountTable.put_all(edit self, timekeepers: Map<MountKey, Timekeeper>) {
  for mount, timekeeper in timekeepers { @timekeepers[mount] = timekeeper }
}

// The table is read again for a mount that's new to us, since opening a folder can mount it.
pub fn timekeeper_of_mount(mount: MountKey) -> Timekeeper {
  if Mounts.get(mount) is some(known) { return known }

  mountinfo = io.read("/proc/self/mountinfo") catch e {
    Log.line("qfi: {e}, so no listing on this mount can be reused")
    []
  }

  var timekeepers = parse(mountinfo)
  timekeeper = timekeepers.get(mount) else :unreliable
  timekeepers[mount] = timekeeper
  Mounts.put_all(timekeepers)
  timekeeper
}

// Only the file systems that are known to keep change times and inode numbers are trusted. FAT,
// overlays, /proc and many FUSE drives don't.
fn timekeeper_of(file_system: Str, options: [u8]) -> Timekeeper {
  match file_system {
    "ext2" | "ext3" | "ext4" | "xfs" | "btrfs" | "f2fs" | "zfs" | "tmpfs" => :this_machine
    "nfs" | "nfs4" | "ceph" | "lustre" => :server
    // Without this option, Linux makes up the inode numbers, and they don't last.
    "cifs" | "smb3" if options.split(',').has("serverino") => :server
    else => :unreliable
  }
}

// Reads the text of /proc/self/mountinfo. A line that isn't understood is left out.
fn parse(mountinfo: [u8]) -> Map<MountKey, Timekeeper> {
  var timekeepers = Map<MountKey, Timekeeper>()
  for line in mountinfo.split('\n') {
    (id, device, timekeeper) = parse_line(line) else continue
    timekeepers[:id(id)] = timekeeper
    timekeepers[:device(device)] = timekeeper
  }

  timekeepers
}

// A line is like "32 2 254:0 / /srv rw shared:1 - ext4 /dev/vda rw". Spaces in paths are escaped.
fn parse_line(line: [u8]) -> (Int, Int, Timekeeper)? {
  (mount, some(source)) = line.cut_bytes(" - ") else return none
  [id, _, device, ..] = mount.split(' ').list() else return none
  [file_system, _, options] = source.split(' ').list() else return none
  (major, some(minor)) = device.cut(':') else return none
  number = device_number(try u32.of(try major.to_int()), try u32.of(try minor.to_int()))
  (try id.to_int(), number, timekeeper_of(try file_system.utf8(), options))
}

// Packs the two as `stat` does. The kernel has 12 bits for a major number and 20 for a minor one.
fn device_number(major: Int, minor: Int) -> Int {
  (minor & 0xff) | (major << 8) | ((minor >> 8) << 20)
}

test "each mount is judged by its file system" {
  timekeepers = parse(concat([
    "32 2 254:0 / / rw,relatime - ext4 /dev/vda rw\n",
    "40 32 0:300 / /srv/a\\040-\\040b",
    [0xff],
    " rw shared:1 master:2 - nfs4 server:/a rw\n",
    "41 32 8:17 / /media/stick rw - vfat /dev/sdb1 rw\n",
    "nonsense - ext4\n",
  ]))

  expect timekeepers == Map.of_pairs<MountKey, Timekeeper>([
    (:id(32), :this_machine),
    (:device(0xfe00), :this_machine),
    (:id(40), :server),
    (:device(0x10_002c), :server),
    (:id(41), :unreliable),
    (:device(0x811), :unreliable),
  ])
}

test timekeeper_of {
  "cifs", "rw,serverino,soft" => :server
  "cifs", "rw,noserverino"    => :unreliable
  "fuse.sshfs", "rw"          => :unreliable
}
