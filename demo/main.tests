import system { FakeLog, FakeStdout }

test "the taxi's route to the Frari changes with the tide, and with a closure" {
  var stdout = FakeStdout.new()
  code = with Console = edit stdout, Log = FakeLog.new() { main() }
  expect code == 0
  expect stdout.out.utf8_lossy().trim_end() == """
    Levels of water, from -308 to 971 mm
      Piazzale Roma    ################################################################
      Rialto           ################################################################
      Ca' Foscari      ################################################################
      San Marco        ################################################################
      Frari            ######################......####################################
      La Fenice        .............################################...................
      Fondamente Nove  ###############################################.................
      Torcello         .....................##########################.................

    To the Frari
      Leave at 00:00-06:58, 08:00-11:05, 12:20-17:38, 18:30-23:35
      03:00-03:30  Canal Grande, Canal Grande, Rio dei Frari
      06:00-06:12  Rio Novo, Rio dei Frari
      09:00-09:25  Rio Novo, Canal Grande, Rio di San Polo
      12:00        no route

    With the Rio dei Frari closed for dredging
      Leave at 08:00-11:05, 18:30-23:35
      03:00        no route
      06:00        no route
      09:00-09:25  Rio Novo, Canal Grande, Rio di San Polo
      12:00        no route
    """
}
