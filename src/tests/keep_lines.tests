// Lines that stand for the original's own bytes.
import server/scenarios { CommandResult, run_command, write_file }
import ../main { expect_refused, rebuilt, with_file }
import ../plain { long_file, plain_listing }
import ./samples { image, image_end }

test "rows among keep lines are edited, and may follow the last one" with scenarios {
  with_file(image, () => {
    write_file(
      "edited.hex",
      """
        00000000  keep until 00000020
        00000020  2b 2d 2d 2d 2d 2d 2d 2d  2d 2d 2d 2d 2d 2d 2d 2d  |----------------|
        00000030  keep until 00000050
        00000050  73 65 74 20 68 6f 73 74  3d 6f 6c 64 2e 65 78 61  |set host=new.exa|
        00000060  keep until 00000083
        00000083  21 0a                                             |!.|
        00000085  end, original size 131, checksum 7c285621

        """,
    )
    out = each("new", "in")
    expect run_command("rebuild edited.hex in -o {out}") == CommandResult {}
    expect run_command("dump {out}").stdout == """
      00000000  42 4f 4f 54 20 76 31 2e  30 20 72 65 61 64 79 0a  |BOOT v1.0 ready.|
      00000010  2d 2d 2d 2d 2d 2d 2d 2d  2d 2d 2d 2d 2d 2d 2d 2d  |----------------|
      00000020  2b 2d 2d 2d 2d 2d 2d 2d  2d 2d 2d 2d 2d 2d 2d 2d  |+---------------|
      00000030  2d 2d 2d 2d 2d 2d 2d 2d  2d 2d 2d 2d 2d 2d 2d 2d  |----------------| * 2
      00000050  73 65 74 20 68 6f 73 74  3d 6e 65 77 2e 65 78 61  |set host=new.exa|
      00000060  6d 70 6c 65 2e 6f 72 67  20 70 6f 72 74 3d 38 30  |mple.org port=80|
      00000070  66 69 6c 6c 65 72 20 72  6f 77 20 68 65 72 65 0a  |filler row here.|
      00000080  65 6e 64 21 0a                                    |end!.|
      00000085  end, original size 133, checksum 48ef84c9

      """
  })
}

test "a keep line may have any offsets, and the last may shorten the file" with scenarios {
  with_file(image, () => {
    expect rebuilt("0 keep until 1\r\n1\tkeep  until\t6\n6 32 |1|\n7 keep until 83\n{image_end}")
      == image.replace("v1", "v2").bytes
    expect rebuilt("0 keep until 7A\n7a end, original size 131, checksum 7c285621")
      == image.bytes[..0x7a]
  })
}

test "a keep line copies more than one read or one block" with scenarios {
  file = long_file()
  with_file(file, () => {
    end_line = plain_listing(file).lines().last() else panic("a listing has an end line")
    expect rebuilt("0 keep until 3\n3 21 |.|\n4 keep until 30d43\n{end_line}")
      == concat([file[..3], "!", file[4..]])
  })
}

test "a keep line has to start and stop where its neighbors do" with scenarios {
  with_file(image, () => {
    fold = "00000020  2d 2d 2d 2d 2d 2d 2d 2d  2d 2d 2d 2d 2d 2d 2d 2d  |----------------| * 2\n"
    (first, last) = ("00000000  keep until 00000020\n", "00000040  keep until 00000083\n")
    expect rebuilt(first + fold + last + image_end) == image.bytes
    expect_refused(first + fold.replace("* 2", "* 3") + last + image_end, [
      "3: offset 00000040 overlaps the rows above, so expected 00000050",
    ])
    expect_refused(first.replace("20", "21") + fold + last + image_end, [
      "2: offset 00000020 overlaps the rows above, so expected 00000021",
    ])
    expect_refused(first + first + fold + last + image_end, [
      "2: offset 00000000 overlaps the rows above, so expected 00000020",
    ])
    expect_refused(fold + last + image_end, [
      "1: offset 00000020 leaves a gap, so expected 00000000",
    ])
    expect_refused(first + last + image_end, [
      "2: offset 00000040 leaves a gap, so expected 00000020",
    ])
    expect_refused(first + fold + image_end, [
      "3: offset 00000083 leaves a gap, so expected 00000040",
    ])
    expect_refused(first + fold + last, ["4: the listing stops without its end line"])
    expect_refused(first + "20 keep until 20\n" + fold + last + image_end, [
      "2: a keep line's second offset has to be above its first",
    ])
  })
}

test "a keep line that goes beyond the original is refused" with scenarios {
  with_file(image, () => {
    expect_refused(
      """
        00000000  42 4f 4f 54 20 76 31 2e  30 20 72 65 61 64 79 0a  |BOOT v1.0 ready.|
        00000010  keep until 00000084
        00000084  end, original size 131, checksum 7c285621
        """,
      ["2: keeping until 00000084 goes past the end of in"],
    )

    // This is refused at once, and not after a terabyte has been written.
    expect_refused("0 21 |!| * {1 << 40}\n10000000000 keep until 10000000001", [
      "2: keeping until 10000000001 goes past the end of in",
    ])
  })
}

test "a row after a keep line is compared with the bytes at its own offset" with scenarios {
  with_file(image, () => {
    expect_refused(
      "0 41 |C|\n1 keep until 80\n80 41 |e|\n81 41 |C|\n82 keep until 83\n{image_end}",
      [
        "1: in row 00000000, byte 00000000 has the digits 41, but the character 'C', which is 43",
        "4: in row 00000081, byte 00000081 has the digits 41, but the character 'C', which is 43",
      ],
    )
  })
}
