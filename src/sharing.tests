// A table that several users write to.
import file_details
import io
import server/scenarios { main_host, run_command }
import ./machine { catalog, ids, output, refused, with_catalog_files }

fn with_catalog_under_umask(umask: Int, scene: fn()) {
  with_catalog_files(() => {
    set_umask(umask)
    _ = output("load t catalog.csv")
    scene()
  })
}

fn set_umask(umask: Int) {
  main_host().edit_disk(disk => { disk.default_umask = umask })
}

fn path_of(name: Str) -> Path {
  table: Path = "t"
  table.inside(name) else panic("that's in the table")
}

// The mode of everything in the table's folder, by name.
fn modes() -> Map<Text, Int> {
  main_host().run_function(() => Map.of(io.walk("t", _ => true), entry => {
    details = file_details.metadata(path_of(entry.name), follow: false) else panic("it was listed")
    (entry.name, details.mode)
  }))
}

// The fake disk only enforces an owner's rights, so this cuts those down to everyone else's.
fn act_as_colleague() {
  for name, mode in modes() {
    main_host().run_function(() => file_details.chmod(path_of(name), (mode & 0o7) * 0o111))
  }
}

const changes = [
  "append t one_more.csv",
  "plan t log --min-size 2",
  "rewrite t --steps 1",
  "delete t id=1",
  "update t id=2 --set freq=1",
  "rewrite t",
]

test "a colleague can change a table that was loaded with umask 000" with scenarios {
  with_catalog_under_umask(0o000, () => {
    for command in changes {
      act_as_colleague()
      _ = output(command)
    }

    expect ids("source = 'W3'") == "8 9"
  })
}

fn expect_modes_from(umask: Int) {
  for name, mode in modes() {
    is_folder = name.starts_with("layout-") and not name.has('/')
    expect (name, mode) == (name, (if is_folder { 0o777 } else { 0o666 }) & ~umask)
  }
}

test "all that's in a table is shared just as far as the umask says" with scenarios {
  umask = each(0o000, 0o002, 0o007, 0o022, 0o077)
  with_catalog_under_umask(
    umask,
    () => for command in changes {
      expect_modes_from(umask)
      _ = output(command)
      expect_modes_from(umask)
    },
  )
}

test "a writer with a private umask doesn't take the lock or the manifest for its own"
    with scenarios {
  with_catalog_under_umask(0o000, () => {
    if each(false, true) { main_host().run_function(() => io.remove("t/lock")) }
    set_umask(0o077)
    _ = output("append t one_more.csv")
    expect_modes_from(0o000)
  })
}

test "a colleague needn't own a table's files, or be in their group" with scenarios {
  with_catalog_under_umask(0o000, () => {
    main_host().edit_disk(disk => { (disk.user, disk.group) = (1001, 1001) })
    for command in changes { _ = output(command) }
    expect_modes_from(0o000)
  })
}

test "a colleague is refused if saving the manifest would change who has access" with scenarios {
  with_catalog_under_umask(0o000, () => {
    main_host().run_function(() => file_details.chmod("t/manifest", 0o646))
    main_host().edit_disk(disk => { (disk.user, disk.group) = (1001, 1001) })
    expect run_command("append t one_more.csv") == refused(`"t/manifest": access is denied`)
    expect output("query t id>0") == catalog and modes()["manifest"] == 0o646
  })
}

test "a private file that a colleague's killed delete left doesn't stop the next" with scenarios {
  with_catalog_under_umask(0o000, () => {
    main_host().run_function(() => io.save_private("t/layout-0/leaf-0.v1", "half written"))
    act_as_colleague()
    _ = output("delete t id<8")
    expect ids("id > 0") == "8"
  })
}
