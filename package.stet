stet 55 sha384:26ddffcae810c9e652173bd82c143449b901fbec22662ef3d37be99e9c436ea6b13803723d2f2c6d0cbd96cded67af8a

// All that this program may access. If its code needs more, stet check says what to add.
limits src/main.stet
  may listen on $--host:($--port or 3478), $--host:($--other-port or 3479)
  may listen on $--other-host:($--port or 3478), $--other-host:($--other-port or 3479)
  // This is for --host localhost.
  may listen on 127.0.0.1:($--port or 3478), 127.0.0.1:($--other-port or 3479)
  // A socket counts as being here until it's bound.
  may listen on 0.0.0.0:0, [::]:0

limits src/explain/main.stet
  may read $1

// A server names its second address, so src/probe/plan.stet decides where datagrams may go.
limits src/probe/main.stet
  may connect to anything
  may listen on anything:0, anything:$--local-port
