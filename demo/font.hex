0021:000000000000000006000600060006000600060006000600060006000000000006000600000000000000000000000000
0022:000000000000000019801980198019801980198000000000000000000000000000000000000000000000000000000000
0023:000000000000000019801980198019807FE07FE0198019807FE07FE01980198019801980000000000000000000000000
0024:0000000000000000060006001FE03FE0760076003F801FC006E006E07FC07F8006000600000000000000000000000000
0025:000000000000000078007800786078E001C0038007000E001C00380071E061E001E001E0000000000000000000000000
0026:00000000000000001E003F007380638067007E003C003C007E6067E063C073C03FE01E60000000000000000000000000
0027:00000000000000000600060006000E001C00180000000000000000000000000000000000000000000000000000000000
0028:00000000000000000180038007000E001C0018001800180018001C000E00070003800180000000000000000000000000
0029:000000000000000018001C000E00070003800180018001800180038007000E001C001800000000000000000000000000
002A:00000000000000000000000006000600666076E03FC03FC076E066600600060000000000000000000000000000000000
002B:00000000000000000000000006000600060006007FE07FE0060006000600060000000000000000000000000000000000
002C:000000000000000000000000000000000000000000000000000000001E001E001E001E0006000E001C00180000000000
002D:00000000000000000000000000000000000000007FE07FE0000000000000000000000000000000000000000000000000
002E:000000000000000000000000000000000000000000000000000000001E001E001E001E00000000000000000000000000
002F:000000000000000000000000006000E001C0038007000E001C0038007000600000000000000000000000000000000000
0030:00000000000000001F803FC070E0606061E063E067606E607C607860606070E03FC01F80000000000000000000000000
0031:0000000000000000060006001E001E00060006000600060006000600060006001F801F80000000000000000000000000
0032:00000000000000001F803FC070E06060006000E001C0038007000E001C0018007FE07FE0000000000000000000000000
0033:00000000000000007FE07FE00180038007000700038001C000E00060606070E03FC01F80000000000000000000000000
0034:00000000000000000180018007800F801D803980718061807FE07FE00180018001800180000000000000000000000000
0035:00000000000000007FE07FE0600060007F807FC000E0006000600060606070E03FC01F80000000000000000000000000
0036:000000000000000007800F801C003800700060007F807FC060E06060606070E03FC01F80000000000000000000000000
0037:00000000000000007FE07FE0006000E001C0038007000E001C0018001800180018001800000000000000000000000000
0038:00000000000000001F803FC070E06060606070E03FC03FC070E06060606070E03FC01F80000000000000000000000000
0039:00000000000000001F803FC070E06060606070603FE01FE0006000E001C003801F001E00000000000000000000000000
003A:0000000000000000000000001E001E001E001E00000000001E001E001E001E0000000000000000000000000000000000
003B:0000000000000000000000001E001E001E001E00000000001E001E001E001E0006000E001C0018000000000000000000
003C:00000000000000000180038007000E001C0038007000700038001C000E00070003800180000000000000000000000000
003D:000000000000000000000000000000007FE07FE0000000007FE07FE00000000000000000000000000000000000000000
003E:000000000000000018001C000E000700038001C000E000E001C0038007000E001C001800000000000000000000000000
003F:00000000000000001F803FC070E06060006000E001C00380070006000000000006000600000000000000000000000000
0040:00000000000000001F803FC070E0606067E067E06660666067E067E0600070003FE01FE0000000000000000000000000
0041:00000000000000001F803FC070E06060606060607FE07FE0606060606060606060606060000000000000000000000000
0042:00000000000000007F807FC060E06060606060E07FC07FC060E06060606060E07FC07F80000000000000000000000000
0043:00000000000000001F803FC070E06060600060006000600060006000606070E03FC01F80000000000000000000000000
0044:00000000000000007E007F00638061C060E0606060606060606060E061C063807F007E00000000000000000000000000
0045:00000000000000007FE07FE060006000600060007F807F8060006000600060007FE07FE0000000000000000000000000
0046:00000000000000007FE07FE060006000600060007F807F80600060006000600060006000000000000000000000000000
0047:00000000000000001F803FC070E060606000600067E067E060606060606070603FE01FE0000000000000000000000000
0048:00000000000000006060606060606060606060607FE07FE0606060606060606060606060000000000000000000000000
0049:00000000000000001F801F8006000600060006000600060006000600060006001F801F80000000000000000000000000
004A:000000000000000007E007E001800180018001800180018001800180618073803F001E00000000000000000000000000
004B:0000000000000000606060E061C0638067006E007C007C006E006700638061C060E06060000000000000000000000000
004C:00000000000000006000600060006000600060006000600060006000600060007FE07FE0000000000000000000000000
004D:00000000000000006060606079E07FE06F60666066606660606060606060606060606060000000000000000000000000
004E:0000000000000000606060606060606078607C606E60676063E061E06060606060606060000000000000000000000000
004F:00000000000000001F803FC070E06060606060606060606060606060606070E03FC01F80000000000000000000000000
0050:00000000000000007F807FC060E06060606060E07FC07F80600060006000600060006000000000000000000000000000
0051:00000000000000001F803FC070E060606060606060606060666067E063C073C03FE01E60000000000000000000000000
0052:00000000000000007F807FC060E06060606060E07FC07F8066006700638061C060E06060000000000000000000000000
0053:00000000000000001FE03FE070006000600070003F801FC000E00060006000E07FC07F80000000000000000000000000
0054:00000000000000007FE07FE0060006000600060006000600060006000600060006000600000000000000000000000000
0055:00000000000000006060606060606060606060606060606060606060606070E03FC01F80000000000000000000000000
0056:000000000000000060606060606060606060606060606060606070E039C01F800F000600000000000000000000000000
0057:0000000000000000606060606060606060606060666066606660666066607FE03FC01980000000000000000000000000
0058:000000000000000060606060606070E039C01F800F000F001F8039C070E0606060606060000000000000000000000000
0059:00000000000000006060606060606060606070E039C01F800F0006000600060006000600000000000000000000000000
005A:00000000000000007FE07FE0006000E001C0038007000E001C003800700060007FE07FE0000000000000000000000000
005B:00000000000000001F801F8018001800180018001800180018001800180018001F801F80000000000000000000000000
005C:0000000000000000000000006000700038001C000E000700038001C000E0006000000000000000000000000000000000
005D:00000000000000001F801F8001800180018001800180018001800180018001801F801F80000000000000000000000000
005E:000000000000000006000F001F8039C070E0606000000000000000000000000000000000000000000000000000000000
005F:0000000000000000000000000000000000000000000000000000000000000000000000007FE07FE00000000000000000
0060:000000000000000018001C000E0007000380018000000000000000000000000000000000000000000000000000000000
0061:000000000000000000000000000000001F801FC000E000601FE03FE0706070603FE01FE0000000000000000000000000
0062:000000000000000060006000600060007F807FC060E0606060606060606060E07FC07F80000000000000000000000000
0063:000000000000000000000000000000001F803F807000600060006000606070E03FC01F80000000000000000000000000
0064:000000000000000000600060006000601FE03FE07060606060606060606070603FE01FE0000000000000000000000000
0065:000000000000000000000000000000001F803FC070E060607FE07FE0600070003F801F80000000000000000000000000
0066:000000000000000007800FC01CE01860180018007E007E00180018001800180018001800000000000000000000000000
0067:000000000000000000000000000000001FE03FE07060606060606060606070603FE01FE0006000E01FC01F8000000000
0068:0000000000000000600060006000600067806FC07CE07860606060606060606060606060000000000000000000000000
0069:000000000000000006000600000000001E001E000600060006000600060006001F801F80000000000000000000000000
006A:000000000000000001800180000000000780078001800180018001800180018001800180618073803F001E0000000000
006B:000000000000000060006000600060006180638067006E007C007C006E00670063806180000000000000000000000000
006C:00000000000000001E001E0006000600060006000600060006000600060006001F801F80000000000000000000000000
006D:0000000000000000000000000000000079807FC06FE06660666066606660666066606660000000000000000000000000
006E:0000000000000000000000000000000067806FC07CE07860606060606060606060606060000000000000000000000000
006F:000000000000000000000000000000001F803FC070E0606060606060606070E03FC01F80000000000000000000000000
0070:000000000000000000000000000000007F807FC060E0606060606060606060E07FC07F80600060006000600000000000
0071:000000000000000000000000000000001FE03FE07060606060606060606070603FE01FE0006000600060006000000000
0072:0000000000000000000000000000000067806FC07CE07860600060006000600060006000000000000000000000000000
0073:000000000000000000000000000000001FE03FE0700070003F801FC000E000E07FC07F80000000000000000000000000
0074:000000000000000018001800180018007E007E00180018001800180018601CE00FC00780000000000000000000000000
0075:0000000000000000000000000000000060606060606060606060606061E073E03F601E60000000000000000000000000
0076:000000000000000000000000000000006060606060606060606070E039C01F800F000600000000000000000000000000
0077:0000000000000000000000000000000060606060606060606660666066607FE03FC01980000000000000000000000000
0078:00000000000000000000000000000000606070E039C01F800F000F001F8039C070E06060000000000000000000000000
0079:00000000000000000000000000000000606060606060606060606060606070603FE01FE0006000E01FC01F8000000000
007A:000000000000000000000000000000007FE07FE00180038007000E001C0018007FE07FE0000000000000000000000000
007B:0000000000000000018003800700060006000E001C001C000E0006000600070003800180000000000000000000000000
007C:000000000000000006000600060006000600060006000600060006000600060006000600060006000600060000000000
007D:000000000000000018001C000E00060006000700038003800700060006000E001C001800000000000000000000000000
007E:0000000000000000000000000000000018003C007E6067E003C001800000000000000000000000000000000000000000
4E2D:0000000000000000000000000018000018000018000018001FFFF81FFFF81818181818181818181818181FFFF81FFFF8001800001800001800001800001800001800000000000000
6587:0000000000000000000000000018000018007FFFFE7FFFFE0600600700E00381C001C38000E700007E00003C00003C00007E0000E70007C3E00F81F07C003E78001E000000000000
65E5:00000000000000000000000007FFE007FFE006006006006006006006006006006006006007FFE007FFE006006006006006006006006006006006006007FFE007FFE0000000000000
672C:0000000000000000000000000018000018000018000018007FFFFE7FFFFE007E0000FF0001DB800399C00718E00E18701C183838181C71FF8E61FF86001800001800000000000000
