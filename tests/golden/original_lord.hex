879627cc50d970139fa4c083e6e8ef1d05b1e0150f0a00842030fdbce2fb0eff1d00203d88792dc0c8a41d0054ce0923011d00901ec4bc168157ce701d0031512eca0c1d5e42600e7e091d257abe166d051d3e7bbc22cf021d6b0df1bb6a011c87110ac4b51c9437cdee5a1c96d1ff782d1c0311b3bc161c94ed5f5e0b1c6dc330af051c4a7b98d7021cd740cc6b011bd020e6b51b7410f35a1b7910f35a03620382d513c1ba8157ce701d00e941cc6b011c323b31448b1caf0da756151c258045cc021b2734985a1ba58a5b0b1b86b56b011ad3782d1a2caf0519e6b519bd1619d802185b0c02011d3c1ef39a0f026101
