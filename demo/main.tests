import server/scenarios { CommandResult, read_file_bytes, run_command }

test "the demo saves a picture of the cluster" with scenarios {
  scenarios.run(main, autostart: false, () => {
    expect run_command("6") == CommandResult { stdout: "6 tokens settled after 6 moves\n" }

    // The picture is 10 cells wide, and the source's rotor has come round to east.
    picture = read_file_bytes("cluster.bmp") else panic("there's no picture")
    expect picture.size == 54 + 4 * 100 and picture.le32(2) == u32(picture.size)
    expect picture.le32(54) == background and picture.le32(54 + 4 * 45) == rotor_colors[1]
  })
}

test "the demo refuses anything but a number of tokens" with scenarios {
  scenarios.run(main, autostart: false, () => {
    expect run_command(each("0", "many", "1 2")).exit_code == 2
  })
}
