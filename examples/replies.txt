# Made up, to show the form: a router that keeps one public address, and lets the other port in.
local 192.168.1.20:40000
sent 198.51.100.1:3478 000100002112a442457c769f39d8644199c0e5bd
received 198.51.100.1:3478 0101000c2112a442457c769f39d8644199c0e5bd002000080001d323ea12d545
sent 198.51.100.1:3478 000100082112a442bcfbc85b37ce91cbde1fc1b00003000400000002
received 198.51.100.1:3479 0101000c2112a442bcfbc85b37ce91cbde1fc1b0002000080001d323ea12d545
sent 198.51.100.1:3479 000100002112a442ea6b44f130436dd729fe69bd
received 198.51.100.1:3479 0101000c2112a442ea6b44f130436dd729fe69bd002000080001d323ea12d545
sent 198.51.100.1:3478 000100002112a4429e8ceba6a07d1dec25b1b087
received 198.51.100.1:3478 0101000c2112a4429e8ceba6a07d1dec25b1b087002000080001d323ea12d545
