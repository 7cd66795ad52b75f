879627cc50d970139fa4c083e6e8ef1db43e6a02900301842030fdbce2fb0eff1d00203d88792dc1fa161e00406352bfc6011d0054ce0923011d00901ec4bc168157ce701d00d5585f79121dde3681f4330a1db59882d383051d10ff54fad1021de61de4166b011c977368cfb51cd60339f05a1c1f4b2d792d1c35c0b8bc161c7ba3605e0b1c2ada30af051c227e98d7021c3241cc6b011bdc20e6b51b7610f35a1b7a10f35a03620382d513c1ba8157ce701d00e941cc6b011c323b31448b1caf0da756151c258045cc021b2734985a1ba58a5b0b1b86b56b011ad3782d1a2caf0519e6b519bd1619d802185b0c02011d1e8f79cd07016101
