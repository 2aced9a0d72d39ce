import system { FakeDisk }

with Fs, Disk, FileInfo, FileControl = FakeDisk.new()

const header = "name,east,north,code,phases,neighbors\n"

fn put(name: Str, text: Str) {
  io.make_folders("town")
  io.save("town/{name}", text)
}

test "an empty folder is an empty project, with the usual pool" {
  io.make_folders("town")
  project = open("town")
  expect project.plan.size() == 0 and numbers.format(project.pool) == "0-503"
}

test "the plan is the field's table until there's a saved one" {
  put("field.csv", "{header}A,0,0,1,1,\n")
  put("pool.txt", "7, 1-3\n")
  expect open("town").plan.antennas[0].code == 1 and open("town").pool == [1, 2, 3, 7]
  put("plan.csv", "{header}A,0,0,2,1,\n")
  project = open("town")
  expect project.plan.antennas[0].code == 2 and project.field.antennas[0].code == 1
}

test "a mistake names its file" {
  expect open("town") fails Unusable { message: "town isn't a folder" }
  put("pool.txt", each("", "3-1", "65536"))
  expect open("town") fails Unusable {
    message: "pool.txt: Give one or more codes from 0 to 65535, as in 0-11 20.",
  }

  put("plan.csv", "{header}A,0,0,1,1,B\n")
  expect open("town") fails Unusable { message: "plan.csv, line 2: There's no antenna called B." }
}
