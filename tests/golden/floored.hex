8c0e139627cc50d970857e139f87abfab4a4c096cc83e6e8ef852030fdbc0dc4e2fb0eff1d00203d88792dc1fa161e00406352bfc6011b00ca9a3b1d0054ce0923011d00901ec4bc161d507276137f0600e01dfbcee923521a8157ce701d00d28398d7021d90d989215a041dd4b5e1d4aa021d6312c02266011c124d6830b51cec2155dc5a1cfaafb0762d1cd92b69bc161ce7b0565e0b1cd69b2faf051c585698d7021c393ccc6b011b3e20e6b51b6210f35a1b3988792d1b3c88792d50353439386231616233356530363232651d00a0724e1809021db0cd6e89b10b620283d513c1ba38d68157ce701d00d28398d7021cf0d55c299f1c9cfddd06161ccb52e9d1021bf396c55a1b44f65c0b1be4c06b011a2e792d1a2faf0519e7b519bd1619d802185b0c02011d00a0724e18091d4b017b9aa00e60
